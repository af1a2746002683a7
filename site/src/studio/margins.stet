import locale
import ../private/margin { Margin }
import ../private/project { Costs }
import ../rules/billing { Billing }
import ../rules/line { Level }
import ../rules/quote { Quote }
import ../words { money }

pub view Margins(quote: Quote, billing: Billing, costs: Costs) {
  <div class="margins">
    for level in Level.all {
      <MarginCard
        title={level.title}
        margin={Margin.of(Quote.plain(quote.offer, level), billing, costs)}
      />
    }
    <MarginCard title="The client's choice" margin={Margin.of(quote, billing, costs)}/>
  </div>
  if billing != Billing {} {
    <small class="basis muted">"These prices are after discounts and before tax."</small>
  }
}

view MarginCard(title: Str, margin: Margin) {
  <section class="margin panel" class.loss={margin.profit() < 0}>
    <h2 class="eyebrow">{title}</h2>
    <p class="price">{money(margin.price)}</p>
    <div class="meter"><div style.width="{max(margin.share() else 0.0, 0.0) * 100.0}%"></div></div>
    <dl>
      <div><dt>"Cost"</dt><dd class="cost">{money(margin.cost)}</dd></div>
      <div>
        <dt>"Profit"</dt>
        <dd class="profit">
          "{money(margin.profit())}"
          if margin.share() is some(share) { " · {locale.percent(share)}" }
        </dd>
      </div>
    </dl>
    if margin.profit() < 0 { <p class="losing">"{title} loses money."</p> }
    if margin.uncosted > 0 {
      <small class="warning">
        "{margin.uncosted.with_noun("line has", "lines have")} no cost yet."
      </small>
    }
  </section>
}
