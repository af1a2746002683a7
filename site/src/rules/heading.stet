// The words around a quote's lines. The client sees all of them.
import json { Json }

// Each of these has a hundred cents to its unit, as Money does.
pub table Currency | code: Str {
  usd              | "USD"
  eur              | "EUR"
  gbp              | "GBP"
  cad              | "CAD"
  aud              | "AUD"
  chf              | "CHF"
  inr              | "INR"
}

pub Currency is Json

pub data Heading {
  studio: Text = "",
  client: Text = "",
  project: Text = "",
  terms: Text = "",
  currency: Currency = :usd,
}

pub Heading is Json

pub fn Heading.title(self) -> Text {
  if @project.is_blank() { "Untitled project" } else { @project }
}

// Gives "Quote for Ostra", or just "Quote" if the client hasn't been named.
pub fn Heading.addressed(self, document: Str) -> Text {
  if @client.is_blank() { document } else { "{document} for {@client}" }
}
