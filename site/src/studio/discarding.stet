import widgets/dialog

// Escape or a stray click outside a form shouldn't silently lose what was typed there.
pub fn may_close(is_changed: Bool) -> Bool {
  not is_changed
    or await dialog.confirm("Discard your changes?", accept: "Discard", decline: "Keep editing")
}
