import router
import widgets/dialog

// Escape or a stray click outside a form shouldn't silently lose what was typed there.
pub fn may_close(is_changed: Bool) -> Bool {
  not is_changed
    or await dialog.confirm("Discard your changes?", accept: "Discard", decline: "Keep editing")
}

// While this is drawn, the browser asks before it reloads or closes the page.
pub view AskBeforeLeaving() {
  task ask { await router.ask_before_leaving("Discard your changes?") }
}
