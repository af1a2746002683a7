// The finished quote, as it goes on paper.
import locale
import ../rules/bill { Bill }
import ../rules/fitting { declined }
import ../rules/heading { Heading }
import ../rules/line { Line }
import ../rules/price { Money }
import ../rules/quote { Quote }
import ../words { exact_money, price_text }

pub view Printout(heading: Heading, quote: Quote) {
  live bill = Bill.of(quote)
  live turned_down = declined(quote)

  <article class="printout light">
    <header>
      <strong>{heading.studio}</strong>
      <Today/>
    </header>
    <hgroup>
      <p class="eyebrow">{heading.addressed("Quote")}</p>
      <h1>{heading.title()}</h1>
    </hgroup>
    <table>
      <Charges
        title="Included in {quote.level().title}"
        lines={@bill.included}
        work={@bill.work}
        quote={quote}
      />
      <Charges title="Chosen extras" lines={@bill.extras} work={@bill.work} quote={quote}/>
    </table>
    <p class="grand-total">"Total" <span class="amount">{exact_money(@bill.subtotal)}</span></p>
    <Declined lines={@turned_down}/>
    if not heading.terms.is_blank() { <p class="terms">{heading.terms}</p> }
    <footer><span>"Accepted by"</span><span>"Date"</span></footer>
  </article>
}

view Today() {
  var now = Clock.now()

  // The page may be left open overnight.
  task follow_clock {
    loop {
      await sleep(1m)
      @now = Clock.now()
    }
  }

  <span class="today">{locale.moment_date(@now, style: :long)}</span>
}

view Charges(title: Str, lines: [Line], work: Money, quote: Quote) {
  if lines.is_empty() { return }
  <tbody>
    <tr><th class="eyebrow" colspan="2" scope="rowgroup">{title}</th></tr>
    for line in lines {
      <tr>
        <th scope="row">
          <strong>{line.name}</strong>
          for remark in remarks(line, work, quote) { <em>{remark}</em> }
          <small>{line.detail}</small>
        </th>
        <td class="amount">{exact_money(line.price.on(work))}</td>
      </tr>
    }
  </tbody>
}

fn remarks(line: Line, work: Money, quote: Quote) -> List<Text> {
  var found = List<Text>()
  if line.price is :percent(_) {
    found.push("{price_text(line.price)} of {exact_money(work)}")
  }

  replaced = quote.offer.included(quote.level()).filter(other => line.replaces.has(other.id))
  if not replaced.is_empty() {
    found.push("in place of {locale.list(replaced.map(other => other.name))}")
  }

  found
}

view Declined(lines: [Line]) {
  if lines.is_empty() { return }
  <section class="declined">
    <h2 class="eyebrow">"Declined extras, not part of this quote"</h2>
    <ul>
      for line in lines {
        <li><span>"{line.name} "</span><span class="amount">{price_text(line.price)}</span></li>
      }
    </ul>
  </section>
}
