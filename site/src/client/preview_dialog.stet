import icons { Icon }
import widgets/dialog
import ../rules/billing { Billing }
import ../rules/changes { Section }
import ../rules/preview { Preview }
import ../words { adjustment_name, including_tax, money }
import ./change_row { AdjustmentRow, ChangeRow }

pub view PreviewDialog(preview: Preview, billing: Billing, on.accept, on.close) {
  <dialog.Dialog class="preview" aria-labelledby="preview-title" on.close={on.close()}>
    <h2 id="preview-title">{question(preview)}</h2>
    <p class="muted">"That changes some other things too."</p>
    for section in Section.all {
      changes = preview.changes.filter(change => change.effect.section() == section)
      if changes.is_empty() { continue }
      <div class="group group-{section.name}">
        <h3>{section.title}</h3>
        <ul>
          for change in changes key change.line.id {
            <ChangeRow change={change} level={preview.after.level()}/>
          }
        </ul>
      </div>
    }
    <Adjusted preview={preview} billing={billing}/>
    <p class="totals">
      <span>"Total{including_tax(max(preview.was.tax, preview.now.tax), billing)}"</span>
      <span class="amount muted">{money(preview.was.total)}</span>
      <Icon name={icons.arrow_right}/>
      <strong class="amount">{money(preview.now.total)}</strong>
    </p>
    <footer>
      <button type="button" on.click={on.close()}>"Leave as it is"</button>
      <button type="button" class="primary" autofocus on.click={on.accept()}>
        "Make these changes"
      </button>
    </footer>
  </dialog.Dialog>
}

view Adjusted(preview: Preview, billing: Billing) {
  adjusted = preview.adjusted()

  if adjusted.is_empty() { return }
  <div class="group group-adjusts">
    <h3>"Adjusts"</h3>
    <ul>
      for adjustment in adjusted {
        (was, now) = (preview.was.added_by(adjustment), preview.now.added_by(adjustment))
        <AdjustmentRow
          name={adjustment_name(adjustment, billing)}
          amount={now - was}
          note="{money(was.abs())} → {money(now.abs())}"
        />
      }
    </ul>
  </div>
}

fn question(preview: Preview) -> Text {
  match preview.wish {
    :add(id) => "Add {preview.after.offer.names([id])[0]}?"
    :drop(id) => "Drop {preview.after.offer.names([id])[0]}?"
    :move_to(level) => "Move to {level.title}?"
  }
}
