import icons { Icon }
import ../rules/bill { level_subtotal }
import ../rules/line { Level }
import ../rules/preview { Preview }
import ../rules/quote { Quote }
import ../words { money }

pub view Levels(quote: Quote, on.pick: Level) {
  <div class="levels" role="group" aria-label="Level">
    for level in Level.all {
      <article class="level" class.chosen={level == quote.level()}>
        <button class="plain" aria-pressed={level == quote.level()} on.click={on.pick(level)}>
          {level.title}
        </button>
        <p class="level-price">{money(level_subtotal(quote.offer, level))}</p>
        included = quote.offer.included(level)
        if included.is_empty() { <p class="muted">"Nothing is included yet."</p> }
        <ul>
          for line in included {
            <li>
              <Icon name={icons.check}/>
              if level == quote.level() and not quote.holds(line) {
                <del>{line.name}</del>
              } else {
                {line.name}
              }
            </li>
          }
        </ul>
        if Preview.of(quote, :move_to(level)) is some(move) and not move.after.extras().is_empty() {
          <p class="with-extras">
            "{money(move.new_total)} with {move.after.extras().size.with_noun("extra", "extras")}"
          </p>
        }
      </article>
    }
  </div>
}
