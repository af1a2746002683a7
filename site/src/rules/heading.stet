// The words around a quote's lines. The client sees all of them.
import json { Json }

// Each of these has a hundred cents to its unit, as Money does.
pub table Currency | code: Str {
  usd              | "USD"
  eur              | "EUR"
  gbp              | "GBP"
  cad              | "CAD"
  aud              | "AUD"
  chf              | "CHF"
  inr              | "INR"
}

pub Currency is Json

pub data Heading {
  studio: Text = "",
  client: Text = "",
  project: Text = "",
  terms: Text = "",
  currency: Currency = :usd,
}

pub Heading is Json

pub fn Heading.title(self) -> Text {
  if @project.is_blank() { "Untitled project" } else { @project }
}

// Gives "Quote for Ostra", or just "Quote" if the client hasn't been named.
pub fn Heading.addressed(self, document: Str) -> Text {
  if @client.is_blank() { document } else { "{document} for {@client}" }
}

// Takes only the fields that were changed in a form, since another tab may have changed the rest.
pub fn Heading.with_changes(self, opened: Heading, typed: Heading) -> Heading {
  claim if self == opened { result == typed }
  claim if typed == opened { result == self }

  Heading {
    studio: if typed.studio == opened.studio { @studio } else { typed.studio },
    client: if typed.client == opened.client { @client } else { typed.client },
    project: if typed.project == opened.project { @project } else { typed.project },
    terms: if typed.terms == opened.terms { @terms } else { typed.terms },
    currency: if typed.currency == opened.currency { @currency } else { typed.currency },
  }
}
