// The screen that the client chooses on.
import ../rules/choosing { Wish }
import ../rules/preview { Preview }
import ../store
import ./extras { Extras }
import ./levels { Levels }
import ./preview_dialog { PreviewDialog }
import ./summary { Summary }

pub view Chooser() {
  var pending: Preview? = none

  // A preview is only true of the quote that it was made from, which another tab may change.
  task close_outdated_preview {
    restart on store.quote

    @pending = none
  }

  // A wish that has side effects waits for the client's yes.
  fn ask_for(wish: Wish) {
    preview = Preview.of(store.quote, wish) else return
    if preview.side_effects().is_empty() { store.choose(wish) } else { @pending = preview }
  }

  fn accept(wish: Wish) {
    store.choose(wish)
    @pending = none
  }

  <main class="chooser">
    <hgroup>
      <p class="eyebrow">{store.heading.addressed("Proposal")}</p>
      <h1>{store.heading.title()}</h1>
    </hgroup>
    <div class="choices">
      <section>
        <h2>"Choose a level"</h2>
        <Levels quote={store.quote} on.pick={ask_for(:move_to(value))}/>
      </section>
      <section>
        <h2>"Add extras"</h2>
        <Extras quote={store.quote} on.wish={ask_for(value)}/>
      </section>
    </div>
    <aside aria-label="Your quote"><Summary quote={store.quote}/></aside>
    if @pending is some(preview) {
      <PreviewDialog preview={preview} on.accept={accept(preview.wish)} on.close={@pending = none}/>
    }
  </main>
}
