// An offer's rules as a whole, for the studio to look over.
import ./choosing { grant }
import ./line { Level, Line, LineId }
import ./offer { Offer }
import ./preview { obstacle_to }
import ./quote { Quote }

pub table Kind | verb: Literal {
  requires     | "requires"
  replaces     | "replaces"
  excludes     | "excludes"
}

// `from` and `to` are positions in a list of lines.
pub data Link { from: Int, kind: Kind, to: Int }

// The lines that take part in some rule.
pub fn linked_lines(offer: Offer) -> List<Line> {
  ends =
    links_among(offer.lines).flat_map(link => [offer.lines[link.from].id, offer.lines[link.to].id])
  offer.lines.filter(line => ends.has(line.id))
}

pub fn links_among(lines: [Line]) -> List<Link> {
  var links = List<Link>()
  for from, line in lines {
    for to, other in lines {
      if kind_of_link(line, other.id) is some(kind) { links.push(Link { from, kind, to }) }
    }
  }

  links
}

fn kind_of_link(line: Line, id: LineId) -> Kind? {
  if line.replaces.has(id) { return :replaces }
  if line.excludes.has(id) { return :excludes }
  if line.requires.has(id) { :requires } else { none }
}

// An extra that a level lists, but that its rules let no client pick.
pub data DeadEnd { extra: Text, level: Level, reason: Text }

pub fn dead_ends(offer: Offer) -> List<DeadEnd> {
  var found = List<DeadEnd>()
  for level in Level.all {
    quote = Quote.plain(offer, level)
    for extra in offer.extras(level) {
      if grant(quote, :add(extra.id)) is not none { continue }
      found.push(DeadEnd {
        extra: extra.name,
        level,
        reason: obstacle_to(extra, quote).message(level),
      })
    }
  }

  found
}
