import icons { Icon }
import ./store { Side }

pub view UndoButtons(side: Side) {
  <button
    class="ghost icon"
    aria-label="Undo"
    data-tip="Undo"
    disabled={not store.can_undo(side)}
    on.click={store.undo_step(side)}
  >
    <Icon name={icons.undo_2}/>
  </button>
  <button
    class="ghost icon"
    aria-label="Redo"
    data-tip="Redo"
    disabled={not store.can_redo(side)}
    on.click={store.redo_step(side)}
  >
    <Icon name={icons.redo_2}/>
  </button>
}
