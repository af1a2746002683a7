// A quote as it's kept in storage or a file. Its claims are checked as it's read, and they mustn't
// get stricter when a Quote's do, or quotes that were saved earlier would no longer open.
import json { Json }
import ./line { Line, is_covered }
import ./offer { Offer, have_own_ids, included_in, upgrades_inherit }
import ./quote { Choice, Quote, scope_of }

type SavedOffer { lines: List<Line> }
  claim have_own_ids(@lines)
  claim upgrades_inherit(@lines)
  claim fit_as_entered(included_in(@lines, :basic))
  claim fit_as_entered(included_in(@lines, :standard))
  claim fit_as_entered(included_in(@lines, :full))

pub SavedOffer is Json

pub type SavedQuote { offer: SavedOffer, choice: Choice }
  claim fit_as_entered(scope_of(@offer.lines, @choice))

pub SavedQuote is Json

pub fn SavedQuote.of(quote: Quote) -> SavedQuote {
  SavedQuote { offer: SavedOffer { lines: quote.offer.lines }, choice: quote.choice }
}

pub fn SavedQuote.opened(self) -> Quote {
  offer = Offer(@offer.lines) catch _ { panic("saved lines make an offer") }
  Quote.checked(offer, @choice) else panic("a saved choice fits its offer")
}

// Whether each of these lines keeps the rules that were entered on it.
fn fit_as_entered(lines: [Line]) -> Bool {
  lines.all(
    line => line.requires.all(id => is_covered(id, lines))
      and not lines.any(other => line.excludes.has(other.id) or line.replaces.has(other.id))
  )
}
