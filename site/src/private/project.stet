// Everything that's saved. It's the only place where the studio's costs are kept.
import json { Json }
import ../rules/heading { Heading }
import ../rules/line { LineId }
import ../rules/offer { Offer }
import ../rules/price { Price }
import ../rules/quote { Quote }
import ../rules/saved_quote { Mend, SavedQuote }

// A line that has no entry hasn't been costed yet.
pub type Costs = Map<LineId, Price>

// `mends` are the changes that an older quote needed in order to open, until they're dismissed.
pub data Project { heading: Heading, quote: Quote, costs: Costs, mends: List<Mend> = [] }

// A project as it's kept in storage or a file.
pub data SavedProject { heading: Heading, quote: SavedQuote, costs: Costs, mends: List<Mend> = [] }
pub SavedProject is Json

pub fn Project.saved(self) -> SavedProject {
  SavedProject { heading: @heading, quote: SavedQuote.of(@quote), costs: @costs, mends: @mends }
}

pub fn SavedProject.opened(self) -> Project { @opened_in(@quote.offer.opened()) }

// For a caller that has opened the project's offer already.
pub fn SavedProject.opened_in(self, offer: Offer) -> Project {
  quote = @quote.opened_in(offer)
  Project { heading: @heading, quote, costs: @costs, mends: @mends + @quote.mends_in(quote) }
}

// The same lines and costs, without the last client's name or choices.
pub fn Project.for_next_client(self) -> Project {
  heading = Heading { ..@heading, client: "", project: "" }
  Project { ..self, heading, quote: Quote.plain(@quote.offer, :standard), mends: [] }
}

// Only the studio's name, terms and currency are kept.
pub fn Project.emptied(self) -> Project {
  Project { ..@for_next_client(), quote: Quote.plain(Offer.empty(), :standard), costs: Map() }
}
