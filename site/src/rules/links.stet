// The rules between an offer's lines, as the studio's map draws them.
import ./line { Line, LineId }
import ./offer { Offer }

pub table Kind | verb: Literal {
  requires     | "requires"
  replaces     | "replaces"
  excludes     | "excludes"
}

// `from` and `to` are positions in a list of lines.
pub data Link { from: Int, kind: Kind, to: Int }

// The lines that take part in some rule.
pub fn linked_lines(offer: Offer) -> List<Line> {
  ends =
    links_among(offer.lines).flat_map(link => [offer.lines[link.from].id, offer.lines[link.to].id])
  offer.lines.filter(line => ends.has(line.id))
}

pub fn links_among(lines: [Line]) -> List<Link> {
  var links = List<Link>()
  for from, line in lines {
    for to, other in lines {
      if kind_of_link(line, other.id) is some(kind) { links.push(Link { from, kind, to }) }
    }
  }

  links
}

fn kind_of_link(line: Line, id: LineId) -> Kind? {
  if line.replaces.has(id) { return :replaces }
  if line.excludes.has(id) { return :excludes }
  if line.requires.has(id) { :requires } else { none }
}
