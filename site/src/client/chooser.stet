// The screen that the client chooses on.
import ../store
import ./extras { Extras }
import ./levels { Levels }
import ./summary { Summary }

pub view Chooser() {
  <main class="chooser">
    <hgroup>
      <p class="eyebrow">
        if store.heading.client.is_blank() {
          "Proposal"
        } else {
          "Proposal for {store.heading.client}"
        }
      </p>
      <h1>{store.heading.title()}</h1>
    </hgroup>
    <div class="choices">
      <section>
        <h2>"Choose a level"</h2>
        <Levels quote={store.quote} on.pick={store.choose(:move_to(value))}/>
      </section>
      <section>
        <h2>"Add extras"</h2>
        <Extras quote={store.quote} on.wish={store.choose(value)}/>
      </section>
    </div>
    <aside aria-label="Your quote"><Summary quote={store.quote}/></aside>
  </main>
}
