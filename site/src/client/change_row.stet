import ../rules/changes { Change, Purpose }
import ../rules/line { Level }
import ../rules/price { Money }
import ../words { money, price_text, signed }

// `level` is that of the quote which the change leads to.
pub view ChangeRow(change: Change, level: Level) {
  <li class="change">
    <span class="name">{change.line.name}</span>
    <span class="amount">
      if change.difference() != 0 { {signed(change.difference())} }
    </span>
    <small>{reason(change, level)}</small>
  </li>
}

// A discount or the tax, or a change in one.
pub view AdjustmentRow(name: Str, amount: Money, note: Str) {
  <li class="change">
    <span class="name">{name}</span>
    <span class="amount">
      {if amount == 0 { money(amount) } else { signed(amount) }}
    </span>
    <small>{note}</small>
  </li>
}

fn reason(change: Change, level: Level) -> Text {
  price = price_text(change.line.price)
  match change.effect {
    :added if change.line.price is :percent(_) => "{price} of the work"
    :added | :dropped => ""
    :added_for(purpose) => purpose_text(purpose)
    :comes_with_level => "Comes with {level.title}"
    :restored => "Back in place of its upgrade"
    :becomes_included => "Included in {level.title}, so no longer an extra"
    :becomes_extra(none) => "An extra with {level.title}"
    :becomes_extra(some(purpose)) => "An extra with {level.title}. {purpose_text(purpose)}"
    :replaced_by(name) => "Replaced by {name}"
    :conflicts_with(name) => "Can't go with {name}"
    :same_work(rival, plain) => "Can't go with {rival}, which also replaces {plain}"
    :lacks(name) => "Requires {name}"
    :came_with(name) => "Came with {name}"
    :not_in_level => "Not part of {level.title}"
    :repriced => "{price} of the work: {money(change.before)} → {money(change.after)}"
  }
}

fn purpose_text(purpose: Purpose) -> Text {
  match purpose {
    :required_by(needy) => "Required by {needy}"
    :meets_need(plain, needy) => "Stands in for {plain}, which {needy} requires"
    :avoids_conflict(plain, rival) => "Stands in for {plain}, which can't go with {rival}"
  }
}
