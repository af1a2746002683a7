import icons { Icon }
import locale
import ../rules/billing { Billing }
import ../rules/choosing { Wish }
import ../rules/line { Line }
import ../rules/preview { Preview }
import ../rules/quote { Quote }
import ../rules/reach { obstacle_to }
import ../words { including_tax, price_text, signed }

pub view Extras(quote: Quote, billing: Billing, on.wish: Wish) {
  live extras = quote.offer.extras(quote.level())

  if @extras.is_empty() {
    <p class="muted">"{quote.level().title} has no optional extras."</p>
  }
  <div class="extras">
    for extra in @extras {
      <Extra extra={extra} quote={quote} billing={billing} on.wish={on.wish(value)}/>
    }
  </div>
}

view Extra(extra: Line, quote: Quote, billing: Billing, on.wish: Wish) {
  live is_ticked = quote.holds(extra)
  live wish = if @is_ticked { Wish.drop(extra.id) } else { Wish.add(extra.id) }

  // An untick is never refused, and the card says nothing of it, so it isn't worked out here.
  live preview: Preview? = if @is_ticked { none } else { Preview.of(quote, billing, @wish) }
  live is_blocked = not @is_ticked and @preview is none

  <label class="extra" class.ticked={@is_ticked} class.blocked={@is_blocked}>
    <input
      type="checkbox"
      aria-label={extra.name}
      aria-describedby="price-{extra.id} about-{extra.id}"
      checked={@is_ticked}
      disabled={@is_blocked}
      on.change={on.wish(@wish)}
    />
    <strong>{extra.name}</strong>
    <span class="amount" id="price-{extra.id}">{price_text(extra.price)}</span>
    <span class="about" id="about-{extra.id}">
      <span class="muted">{extra.detail}</span>
      <Rules extra={extra} quote={quote}/>
      <span class="outcome">
        match @preview {
          none if @is_ticked => <b class="requires">"On your quote"</b>
          none => <b>{obstacle_to(extra, quote).message(quote.level())}</b>
          some(preview) => <Outlook preview={preview} billing={billing}/>
        }
      </span>
    </span>
  </label>
}

view Outlook(preview: Preview, billing: Billing) {
  (added, dropped) = (preview.also(:adds), preview.also(:drops))
  tax = preview.now.tax - preview.was.tax

  <b>"{signed(preview.difference())} to your total{including_tax(tax, billing)}"</b>
  if not added.is_empty() { <span class="muted">"Also adds {locale.list(added)}"</span> }
  if not dropped.is_empty() { <span class="muted">"Drops {locale.list(dropped)}"</span> }
}

// Where the level includes an upgrade that meets a need, the client knows it by that name.
fn required_names(extra: Line, quote: Quote) -> List<Text> {
  included = quote.offer.included(quote.level())
  ids = extra.needs.map(id => included.first_where(line => line.covers(id))?.id else id)
  quote.offer.names(ids)
}

view Rules(extra: Line, quote: Quote) {
  live required = required_names(extra, quote)
  live replaced = quote.offer.names(extra.replaces)
  live rivals = quote.offer.rivals_to_name(extra, quote.level()).map(line => line.name)

  if not @required.is_empty() {
    <span class="rule requires"><Icon name={icons.link}/>"Requires {locale.list(@required)}"</span>
  }
  if not @replaced.is_empty() {
    <span class="rule replaces">
      <Icon name={icons.arrow_right_left}/>"Replaces {locale.list(@replaced)}"
    </span>
  }
  if not @rivals.is_empty() {
    <span class="rule excludes">
      <Icon name={icons.ban}/>"Not with {locale.list(@rivals, list_type: :disjunction)}"
    </span>
  }
}
