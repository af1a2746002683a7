import icons { Icon }
import ../rules/billing { Billing }
import ../rules/line { Level }
import ../rules/preview { Preview }
import ../rules/quote { Quote }
import ../rules/totals { Totals }
import ../words { adjustment_name, including_tax, money }

pub view Levels(quote: Quote, billing: Billing, on.pick: Level) {
  <div class="levels" role="group" aria-label="Level">
    for level in Level.all {
      <article class="level" class.chosen={level == quote.level()}>
        <button class="plain" aria-pressed={level == quote.level()} on.click={on.pick(level)}>
          {level.title}
        </button>
        plain = Totals.of(Quote.plain(quote.offer, level), billing)
        <p class="level-price">{money(plain.total)}</p>
        if plain.tax > 0 {
          <p class="level-note">"Including {adjustment_name(:tax, billing)}"</p>
        }
        if plain.level_discount > 0 {
          <p class="level-note saving">"Saves {money(plain.level_discount)}"</p>
        }
        included = quote.offer.included(level)
        if included.is_empty() { <p class="muted">"Nothing is included yet."</p> }
        <ul>
          for line in included {
            <li>
              <Icon name={icons.check}/>
              if level == quote.level() and not quote.holds(line) {
                <del>{line.name}</del>
              } else {
                {line.name}
              }
            </li>
          }
        </ul>
        if Preview.of(quote, billing, :move_to(level)) is some(move)
            and not move.after.extras().is_empty() {
          extras = move.after.extras().size.with_noun("extra", "extras")
          <p class="with-extras">
            "{money(move.now.total)} with {extras}{including_tax(move.now.tax, billing)}"
          </p>
        }
      </article>
    }
  </div>
}
