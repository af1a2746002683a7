import ../rules/changes { Change }
import ../rules/line { Level }
import ../words { money, price_text, signed }

// `level` is that of the quote which the change leads to.
pub view ChangeRow(change: Change, level: Level) {
  <li class="change">
    <span class="name">{change.line.name}</span>
    <span class="amount">
      if change.difference() != 0 { {signed(change.difference())} }
    </span>
    <small>{reason(change, level)}</small>
  </li>
}

fn reason(change: Change, level: Level) -> Text {
  price = price_text(change.line.price)
  match change.effect {
    :added if change.line.price is :percent(_) => "{price} of the work"
    :added | :dropped => ""
    :required_by(name) => "Required by {name}"
    :comes_with_level => "Comes with {level.title}"
    :restored => "Back in place of its upgrade"
    :becomes_included => "Included in {level.title}, so no longer an extra"
    :becomes_extra => "An extra with {level.title}"
    :replaced_by(name) => "Replaced by {name}"
    :conflicts_with(name) => "Can't go with {name}"
    :lacks(name) => "Requires {name}"
    :not_in_level => "Not part of {level.title}"
    :repriced => "{price} of the work: {money(change.before)} → {money(change.after)}"
  }
}
