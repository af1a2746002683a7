// What the line's editor and the billing editor have in common.
import widgets/dialog
import ../private/form_parts { Refusal }
import ../private/project { Project }
import ../store
import ./discarding { AskBeforeLeaving, may_close }

// Sends a form's change to the store, and keeps the reason if it's refused.
pub helper form_sender<T: Equal + Copy + Owned>(entries: T) {
  pub var problem = ""

  // A problem is about what was in the form when it was sent.
  task clear_problem {
    restart on entries

    @problem = ""
  }

  pub fn refuse(reason: Text) { @problem = reason }

  // Returns whether the change was saved.
  pub fn send(revised: pure fn(Project) -> Project fails Refusal) -> Bool {
    store.revise(revised) catch refusal {
      refuse(refusal.message)
      return false
    }

    true
  }
}

// Holds a form at the side of the page, and asks before Escape or a reload loses a change in it.
pub view EditorSheet(title_id: Literal, is_changed: Bool, children: view(), on.close) {
  action ask_to_close() {
    skip if running

    if await may_close(is_changed) { await on.close() }
  }

  <dialog.Sheet side={:right} class="editor" aria-labelledby={title_id} on.close={ask_to_close()}>
    children()
  </dialog.Sheet>
  if is_changed { <AskBeforeLeaving/> }
}

// The foot of a form, which has its problem, if any, and then its buttons.
pub view EditorActions(problem: Str, children: view()) {
  <div class="actions">
    if not problem.is_empty() { <p class="alert danger" role="alert">{problem}</p> }
    children()
  </div>
}
