// The finished quote, as it goes on paper.
import locale
import ../rules/bill { Bill }
import ../rules/billing { Billing }
import ../rules/heading { Heading }
import ../rules/line { Line }
import ../rules/price { Money }
import ../rules/quote { Quote }
import ../rules/reach { declined }
import ../rules/schedule { Schedule }
import ../rules/totals { Totals, adjustments_at }
import ../words { adjustment_name, exact_money, price_text }
import ./basis { basis_of }

pub view Printout(heading: Heading, quote: Quote, billing: Billing) {
  live bill = Bill.of(quote)
  live totals = Totals.of(quote, billing)
  live turned_down = declined(quote)

  <article class="printout light">
    <header>
      <strong>{heading.studio}</strong>
      <Today/>
    </header>
    <hgroup>
      <p class="eyebrow">{heading.addressed("Quote")}</p>
      <h1>{heading.title()}</h1>
    </hgroup>
    <table>
      <Charges
        title="Included in {quote.level().title}"
        lines={@bill.included}
        work={@bill.work}
        quote={quote}
        has_tax={billing.tax is not none}
      />
      <Charges
        title="Chosen extras"
        lines={@bill.extras}
        work={@bill.work}
        quote={quote}
        has_tax={billing.tax is not none}
      />
      <Adjustments totals={@totals} quote={quote} billing={billing}/>
    </table>
    <p class="grand-total">"Total" <span class="amount">{exact_money(@totals.total)}</span></p>
    <Payments schedule={billing.schedule} total={@totals.total}/>
    <Declined lines={@turned_down}/>
    if not heading.terms.is_blank() { <p class="terms">{heading.terms}</p> }
    <footer><span>"Accepted by"</span><span>"Date"</span></footer>
  </article>
}

view Today() {
  var now = Clock.now()

  // The page may be left open overnight.
  task follow_clock {
    loop {
      await sleep(1m)
      @now = Clock.now()
    }
  }

  <span class="today">{locale.moment_date(@now, style: :long)}</span>
}

view Charges(title: Str, lines: [Line], work: Money, quote: Quote, has_tax: Bool) {
  if lines.is_empty() { return }
  <tbody>
    <tr><th class="eyebrow" colspan="2" scope="rowgroup">{title}</th></tr>
    for line in lines {
      <tr>
        <th scope="row">
          <strong>{line.name}</strong>
          for remark in remarks(line, work, quote) { <em>{remark}</em> }
          if has_tax and line.is_untaxed { <em>"not taxed"</em> }
          <small>{line.detail}</small>
        </th>
        <td class="amount">{exact_money(line.price.on(work))}</td>
      </tr>
    }
  </tbody>
}

fn remarks(line: Line, work: Money, quote: Quote) -> List<Text> {
  var found = List<Text>()
  if line.price is :percent(_) {
    found.push("{price_text(line.price)} of {exact_money(work)}")
  }

  replaced = quote.offer.included(quote.level()).filter(other => line.replaces.has(other.id))
  if not replaced.is_empty() {
    found.push("in place of {locale.list(replaced.map(other => other.name))}")
  }

  found
}

view Adjustments(totals: Totals, quote: Quote, billing: Billing) {
  shown = adjustments_at(quote.level(), billing)

  if shown.is_empty() { return }
  <tbody class="adjustments">
    <tr class="subtotal">
      <th scope="row"><strong>"Subtotal"</strong></th>
      <td class="amount">{exact_money(totals.subtotal)}</td>
    </tr>
    for adjustment in shown {
      amount = totals.added_by(adjustment)
      basis = basis_of(adjustment, quote, billing, it => exact_money(it))
      <tr>
        <th scope="row">
          <strong>{adjustment_name(adjustment, billing)}</strong>
          if not basis.is_empty() { <em>{basis}</em> }
        </th>
        <td class="amount">"{if amount < 0 { "−" } else { "" }}{exact_money(amount.abs())}"</td>
      </tr>
    }
  </tbody>
}

view Payments(schedule: Schedule, total: Money) {
  if schedule.payments.is_empty() { return }

  amounts = schedule.amounts(total)

  <table class="payments">
    <tbody>
      <tr><th class="eyebrow" colspan="2" scope="rowgroup">"Payments"</th></tr>
      for at, payment in schedule.payments key at {
        <tr>
          <th scope="row">
            <strong>{payment.name}</strong>
            <em>"{locale.number(payment.share)}%"</em>
          </th>
          <td class="amount">{exact_money(amounts[at])}</td>
        </tr>
      }
    </tbody>
  </table>
}

view Declined(lines: [Line]) {
  if lines.is_empty() { return }
  <section class="declined">
    <h2 class="eyebrow">"Declined extras, not part of this quote"</h2>
    <ul>
      for line in lines {
        <li><span>"{line.name} "</span><span class="amount">{price_text(line.price)}</span></li>
      }
    </ul>
  </section>
}
