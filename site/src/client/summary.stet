import ../rules/bill { Bill, level_subtotal }
import ../rules/changes { changes_between }
import ../rules/quote { Quote }
import ../words { money }
import ./change_row { ChangeRow }

// Leads from the level's price to the total, a line at a time.
pub view Summary(quote: Quote) {
  live level = quote.level()
  live changes = changes_between(Quote.plain(quote.offer, @level), quote)

  <section class="summary panel">
    <h2>"Your quote"</h2>
    <p class="base">
      <span>"{@level.title} level"</span>
      <span class="amount">{money(level_subtotal(quote.offer, @level))}</span>
    </p>
    if @changes.is_empty() { <p class="muted">"No extras yet."</p> }
    <ul>
      for change in @changes.sorted_by(it => Int(it.effect.section())) key change.line.id {
        <ChangeRow change={change} level={@level}/>
      }
    </ul>
    <p class="total" role="status">
      <span>"Total"</span>
      <span class="amount">{money(Bill.of(quote).subtotal)}</span>
    </p>
  </section>
}
