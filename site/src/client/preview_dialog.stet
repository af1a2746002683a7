import icons { Icon }
import widgets/dialog
import ../rules/changes { Section }
import ../rules/preview { Preview }
import ../words { money }
import ./change_row { ChangeRow }

pub view PreviewDialog(preview: Preview, on.accept, on.close) {
  <dialog.Dialog class="preview" aria-labelledby="preview-title" on.close={on.close()}>
    <h2 id="preview-title">{question(preview)}</h2>
    <p class="muted">"That changes some other things too."</p>
    for section in Section.all {
      changes = preview.changes.filter(change => change.effect.section() == section)
      if changes.is_empty() { continue }
      <div class="group group-{section.name}">
        <h3>{section.title}</h3>
        <ul>
          for change in changes key change.line.id {
            <ChangeRow change={change} level={preview.after.level()}/>
          }
        </ul>
      </div>
    }
    <p class="totals">
      <span>"Total"</span>
      <span class="amount muted">{money(preview.old_total)}</span>
      <Icon name={icons.arrow_right}/>
      <strong class="amount">{money(preview.new_total)}</strong>
    </p>
    <footer>
      <button type="button" on.click={on.close()}>"Leave as it is"</button>
      <button type="button" class="primary" autofocus on.click={on.accept()}>
        "Make these changes"
      </button>
    </footer>
  </dialog.Dialog>
}

fn question(preview: Preview) -> Text {
  match preview.wish {
    :add(id) => "Add {preview.after.offer.names([id])[0]}?"
    :drop(id) => "Drop {preview.after.offer.names([id])[0]}?"
    :move_to(level) => "Move to {level.title}?"
  }
}
