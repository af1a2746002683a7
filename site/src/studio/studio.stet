// The seller's view, which is the only one that shows costs.
import icons { Icon }
import ../store
import ./lines_table { LinesTable }
import ./margins { Margins }

pub view StudioView(on.leave) {
  live project = store.private_project()

  <header class="bar dark">
    <strong class="studio-name">"Studio view"</strong>
    <span class="caution wide-only"><Icon name={icons.eye}/>"Private costs are showing"</span>
    <div class="tools">
      <button class="leave" autofocus on.click={on.leave()}>
        <Icon name={icons.presentation}/>"Client view"
      </button>
    </div>
  </header>
  <main>
    <hgroup>
      <p class="eyebrow">{store.heading.addressed("Costing")}</p>
      <h1>{store.heading.title()}</h1>
    </hgroup>
    <Margins quote={store.quote} costs={@project.costs}/>
    <section class="panel">
      <header>
        <h2>"Lines"</h2>
      </header>
      <LinesTable lines={store.quote.offer.lines} costs={@project.costs}/>
    </section>
  </main>
}
