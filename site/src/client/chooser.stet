// The screen that the client chooses on.
import ../rules/choosing { Wish }
import ../rules/preview { Preview }
import ../store
import ./extras { Extras }
import ./levels { Levels }
import ./preview_dialog { PreviewDialog }
import ./summary { Summary }

pub view Chooser() {
  var pending: Preview? = none

  // A preview is only true of the quote and prices that it was made from, which another tab may
  // change.
  task close_outdated_preview {
    restart on store.quote, store.billing

    @pending = none
  }

  // A wish that has side effects waits for the client's yes.
  fn ask_for(wish: Wish) {
    preview = Preview.of(store.quote, store.billing, wish) else return
    if preview.side_effects().is_empty() { store.choose(wish) } else { @pending = preview }
  }

  fn accept(wish: Wish) {
    store.choose(wish)
    @pending = none
  }

  <main class="chooser">
    <hgroup>
      <p class="eyebrow">{store.heading.addressed("Proposal")}</p>
      <h1>{store.heading.title()}</h1>
    </hgroup>
    <div class="choices">
      <section>
        <h2>"Choose a level"</h2>
        <Levels quote={store.quote} billing={store.billing} on.pick={ask_for(:move_to(value))}/>
      </section>
      <section>
        <h2>"Add extras"</h2>
        <Extras quote={store.quote} billing={store.billing} on.wish={ask_for(value)}/>
      </section>
    </div>
    <aside aria-label="Your quote"><Summary quote={store.quote} billing={store.billing}/></aside>
    if @pending is some(preview) {
      <PreviewDialog
        preview={preview}
        billing={store.billing}
        on.accept={accept(preview.wish)}
        on.close={@pending = none}
      />
    }
  </main>
}
