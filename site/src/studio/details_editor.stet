import widgets/dialog
import ../private/project { Project }
import ../private/stale_forms { with_details_saved }
import ../rules/heading { Currency }
import ../store
import ./discarding { AskBeforeLeaving, may_close }

pub view DetailsEditor(on.close) {
  var opened = store.heading
  var entry = store.heading

  fn save() {
    (was, typed) = (copy @opened, copy @entry)
    store.revise(project => with_details_saved(project, was, typed))
    on.close()
  }

  action ask_to_close() {
    skip if running

    if await may_close(@entry != @opened) { await on.close() }
  }

  <dialog.Dialog aria-labelledby="details-title" on.close={ask_to_close()}>
    <form on.submit={save()}>
      <h2 id="details-title">"Quote details"</h2>
      <label>"Your studio" <input value={edit @entry.studio}/></label>
      <label>"Client" <input value={edit @entry.client}/></label>
      <label>"Project" <input value={edit @entry.project}/></label>
      <div>
        <label>
          "Currency"
          <select value={edit @entry.currency}>
            for currency in Currency.all { <option value={currency.name}>{currency.code}</option> }
          </select>
        </label>
        <small class="muted">"Prices keep their figures, and aren't converted."</small>
      </div>
      <label>"Terms on the printout" <textarea value={edit @entry.terms}></textarea></label>
      <footer>
        <button type="button" on.click={on.close()}>"Cancel"</button>
        <button class="primary">"Save details"</button>
      </footer>
    </form>
  </dialog.Dialog>
  if @entry != @opened { <AskBeforeLeaving/> }
}
