import ../rules/bill { level_subtotal }
import ../rules/billing { Billing }
import ../rules/changes { changes_between }
import ../rules/quote { Quote }
import ../rules/totals { Totals, adjustments_at }
import ../words { adjustment_name, including_tax, money }
import ./basis { basis_of }
import ./change_row { AdjustmentRow, ChangeRow }

// Leads from what the level's lines come to, to the total, a row at a time.
pub view Summary(quote: Quote, billing: Billing) {
  live level = quote.level()
  live changes = changes_between(Quote.plain(quote.offer, @level), quote)
  live totals = Totals.of(quote, billing)
  live adjustments = adjustments_at(@level, billing)

  <section class="summary panel">
    <h2>"Your quote"</h2>
    <p class="base">
      <span>"{@level.title} level"</span>
      <span class="amount">{money(level_subtotal(quote.offer, @level))}</span>
    </p>
    if @changes.is_empty() { <p class="muted">"No extras yet."</p> }
    <ul>
      for change in @changes.sorted_by(it => Int(it.effect.section())) key change.line.id {
        <ChangeRow change={change} level={@level}/>
      }
    </ul>
    if not @adjustments.is_empty() {
      <ul class="adjustments">
        for adjustment in @adjustments {
          <AdjustmentRow
            name={adjustment_name(adjustment, billing)}
            amount={@totals.added_by(adjustment)}
            note={basis_of(adjustment, quote, billing, it => money(it))}
          />
        }
      </ul>
    }
    <p class="total" role="status">
      <span>"Total{including_tax(@totals.tax, billing)}"</span>
      <span class="amount">{money(@totals.total)}</span>
    </p>
  </section>
}
