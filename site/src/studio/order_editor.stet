import extra/sortable { Move, Sortable }
import widgets/dialog
import ../private/project { Project }
import ../rules/choosing { under_offer }
import ../rules/line { LineId }
import ../rules/offer { Offer }
import ../store

pub view OrderEditor(on.close) {
  <dialog.Dialog aria-labelledby="order-title" on.close={on.close()}>
    <h2 id="order-title">"Order of lines"</h2>
    <p class="muted">"Drag them into the order that the client should read them in."</p>
    <Sortable
      items={store.quote.offer.lines}
      id={line => line.id}
      name={line => line.name}
      label="Lines in order"
      class="order"
      on.move={store.revise(project => reordered(project, value))}
    >
      view row(line) { {line.name} }
    </Sortable>
    <footer><button class="primary" on.click={on.close()}>"Done"</button></footer>
  </dialog.Dialog>
}

fn reordered(project: Project, move: Move<LineId>) -> Project {
  var lines = copy project.quote.offer.lines
  move.apply(edit lines, line => line.id)
  offer = Offer(lines) catch _ { panic("no rule depends on the order of the lines") }
  Project { ..project, quote: under_offer(project.quote, offer) }
}
