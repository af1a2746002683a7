// Draws the lines in a column, with an arc for each rule between two of them.
import ../rules/line { Line, LineId }
import ../rules/links { Kind, Link, linked_lines, links_among }
import ../rules/offer { Offer }
import ../rules/reach { dead_ends }

const row_height = 34
const arcs_width = 130

pub view RuleMap(offer: Offer, on.open: LineId) {
  var pointed_at: Int? = none

  live lines = linked_lines(offer)

  if @lines.is_empty() {
    <p class="muted">
      "There are no rules yet. Open a line to say what it requires, replaces or excludes."
    </p>
    return
  }

  <p class="legend">
    for kind in Kind.all { <span class={kind.verb}>{kind.name}</span> }
  </p>
  <div class="map" on.pointerleave={@pointed_at = none}>
    <div class="names">
      for at, line in @lines {
        <button
          class="plain"
          style.height="{row_height}px"
          on.pointerenter={@pointed_at = at}
          on.focus={@pointed_at = at}
          on.blur={@pointed_at = none}
          on.click={on.open(line.id)}
        >
          {line.name}
        </button>
      }
    </div>
    <svg width={arcs_width} height={@lines.size * row_height}>
      for link in links_among(@lines) key "{link.from}-{link.to}" {
        <Arc
          link={link}
          lines={@lines}
          is_faded={@pointed_at is some(at) and at != link.from and at != link.to}
        />
      }
      for at in 0..@lines.size { <circle cx="5" cy={middle_of(at)} r="3.5"/> }
    </svg>
  </div>
}

view Arc(link: Link, lines: [Line], is_faded: Bool) {
  (start, end) = (middle_of(link.from), middle_of(link.to))
  rows = (link.to - link.from).abs()

  // A longer arc bulges further, so it clears those inside it, but none leaves the picture.
  bulge = (arcs_width - 22) * rows / (rows + 4)

  // The arrowhead is halfway along, since several arcs may share an end.
  tip = if end > start { 5 } else { -5 }

  <g
    class={link.kind.verb}
    class.faded={is_faded}
    role="img"
    aria-label="{lines[link.from].name} {link.kind.name} {lines[link.to].name}"
  >
    <path
      class="arc"
      d="M9 {start} H20 A{bulge} {rows * row_height / 2} 0 0 {if end > start { 1 } else { 0 }} 20 {end} H10"
    />
    if link.kind != :excludes {
      <path class="arrow" d="M{20 + bulge} {(start + end) / 2 + tip} l-4.5 {-2 * tip} h9 z"/>
    }
  </g>
}

fn middle_of(row: Int) -> Int { row * row_height + row_height / 2 }

pub view DeadEnds(offer: Offer) {
  for at, dead_end in dead_ends(offer) key at {
    <p class="dead-end">
      <strong>"{dead_end.extra} can't be picked in {dead_end.level.title}. "</strong>
      {dead_end.reason}
    </p>
  }
}
