// Everything that's saved. It's the only place where the studio's costs are kept.
import json { Json }
import ../rules/billing { AgreedDiscount, Billing }
import ../rules/heading { Heading }
import ../rules/line { LineId }
import ../rules/offer { Offer }
import ../rules/price { Price }
import ../rules/quote { Quote }
import ../rules/saved_quote { Mend, SavedQuote }

// A line that has no entry hasn't been costed yet.
pub type Costs = Map<LineId, Price>

// `mends` are the changes that an older quote needed in order to open, until they're dismissed.
pub data Project {
  heading: Heading,
  quote: Quote,
  billing: Billing = Billing {},
  costs: Costs,
  mends: List<Mend> = [],
}

// A project as it's kept in storage or a file.
pub data SavedProject {
  heading: Heading,
  quote: SavedQuote,
  billing: Billing = Billing {},
  costs: Costs,
  mends: List<Mend> = [],
}

pub SavedProject is Json

pub fn Project.saved(self) -> SavedProject {
  quote = SavedQuote.of(@quote)
  SavedProject { heading: @heading, quote, billing: @billing, costs: @costs, mends: @mends }
}

pub fn SavedProject.opened(self) -> Project { @opened_in(@quote.offer.opened()) }

// For a caller that has opened the project's offer already.
pub fn SavedProject.opened_in(self, offer: Offer) -> Project {
  quote = @quote.opened_in(offer)
  mends = @mends + @quote.mends_in(quote)
  Project { heading: @heading, quote, billing: @billing, costs: @costs, mends }
}

// The same lines and costs, without the last client's name, choices or agreed discount.
pub fn Project.for_next_client(self) -> Project {
  heading = Heading { ..@heading, client: "", project: "" }
  billing = Billing { ..@billing, agreed: AgreedDiscount {} }
  Project { ..self, heading, billing, quote: Quote.plain(@quote.offer, :standard), mends: [] }
}

// Only the studio's name, terms, currency, tax and payments are kept.
pub fn Project.emptied(self) -> Project {
  quote = Quote.plain(Offer.empty(), :standard)
  billing = Billing { tax: @billing.tax, schedule: @billing.schedule }
  Project { ..@for_next_client(), quote, billing, costs: Map() }
}
