import editing { Draft }
import locale
import widgets/dialog
import widgets/toasts
import ../private/form_parts { Pricing, Refusal }
import ../private/line_form { LineForm }
import ../private/project { Project }
import ../private/stale_forms { with_line_deleted, with_line_saved }
import ../rules/editing as offer_editing { dependents }
import ../rules/line { Level, Line, LineId, Role }
import ../store
import ./editor_sheet { EditorActions, EditorSheet, form_sender }
import ./line_picker { LinePicker }

data Searches { requires: Text = "", replaces: Text = "", excludes: Text = "" }

// It edits a draft, which keeps a figure that can't be read. A plain field would lose one at the
// next click, and quote it in a notice that stays up in the client's view.
pub view LineEditor(opened: LineForm, on.close) {
  // allow(unchecked-edit): `with_line_saved` never overwrites another tab's change.
  var draft = Draft.of(opened)
  var searches = Searches {}

  live others = store.quote.offer.lines.filter(line => line.id != opened.id)
  live unpicked =
    [@searches.requires, @searches.replaces, @searches.excludes].filter(text => not text.is_blank())
  live is_changed = @draft.value() != opened or not @unpicked.is_empty()
  live sender = form_sender((@draft.value(), @searches))

  fn save(typed: LineForm) {
    if @unpicked.first() is some(text) {
      @sender.refuse("“{text}” isn't a rule yet. Pick a line from its list, or clear it.")
    } else {
      was = copy opened
      send(project => with_line_saved(project, was, typed))
    }
  }

  fn send(revised: pure fn(Project) -> Project fails Refusal) {
    had = store.quote.extras()
    if not @sender.send(revised) { return }

    report_lost_extras(had)
    on.close()
  }

  action ask_to_delete(id: LineId) {
    skip if running

    affected = dependents(store.quote.offer, id)
    if store.quote.offer.line(id) is some(line) and not affected.is_empty() {
      if not await may_delete(line, affected) { return }
    }

    (was, named) = (copy opened, affected.map(line => line.id))
    send(project => with_line_deleted(project, was, named))
  }

  <EditorSheet title_id="editor-title" is_changed={@is_changed} on.close={on.close()}>
    <form edits={edit @draft} key="line" on.submit={save(form)}>
      <h2 id="editor-title">
        if opened.id is none { "New line" } else { "Edit line" }
      </h2>
      <label>"Name" <input autofocus value={edit @draft.name}/></label>
      <label>"Description for the client" <input value={edit @draft.detail}/></label>
      <PriceFields draft={edit @draft}/>
      <label><input type="checkbox" checked={edit @draft.is_untaxed}/>"Not taxed"</label>
      <div class="thirds">
        <RoleField level={:basic} role={edit @draft.roles.basic}/>
        <RoleField level={:standard} role={edit @draft.roles.standard}/>
        <RoleField level={:full} role={edit @draft.roles.full}/>
      </div>
      <LinePicker
        label="Requires"
        hint="These are added with it."
        lines={@others}
        ids={edit @draft.requires}
        search={edit @searches.requires}
      />
      <LinePicker
        label="Replaces"
        hint="It stands in for these and whatever they replace, and takes on their rules."
        lines={@others}
        ids={edit @draft.replaces}
        search={edit @searches.replaces}
      />
      <LinePicker
        label="Excludes"
        hint="These are never sold with it."
        lines={@others}
        ids={edit @draft.excludes}
        search={edit @searches.excludes}
      />
      <EditorActions problem={@sender.problem}>
        if opened.id is some(id) {
          <button type="button" class="ghost delete" on.click={ask_to_delete(id)}>
            "Delete line"
          </button>
        }
        <button type="button" on.click={on.close()}>"Cancel"</button>
        <button class="primary">"Save line"</button>
      </EditorActions>
    </form>
  </EditorSheet>
}

fn may_delete(deleted: Line, affected: [Line]) -> Bool {
  upgrades = affected.filter(line => line.is_upgrade_of(deleted))
  needy = affected.filter(line => not line.is_upgrade_of(deleted))
  detail = sentence(needy, "requires it", "require it")
    + sentence(upgrades, "is an upgrade of it", "are upgrades of it")
    + "The rules that name it will go too."
  await dialog.confirm(
    "Delete {deleted.name}?",
    detail: detail,
    accept: "Delete",
    decline: "Keep it",
    is_destructive: true,
  )
}

fn sentence(lines: [Line], of_one: Str, of_several: Str) -> Text {
  if lines.is_empty() { return "" }
  "{locale.list(lines.map(line => line.name))} {if lines.size == 1 { of_one } else { of_several }}. "
}

view PriceFields(edit draft: Draft<LineForm>) {
  live is_percent = @draft.pricing.value() == Pricing.percent
  live unit: Text = if @is_percent { "%" } else { store.heading.currency.code }

  <div class="thirds">
    <label>
      "Priced as"
      <select value={edit @draft.pricing}>
        for pricing in Pricing.all { <option value={pricing.name}>{pricing.title}</option> }
      </select>
    </label>
    <label>"Price ({@unit})" <input inputmode="decimal" value={edit @draft.price}/></label>
    <label>"Private cost ({@unit})" <input inputmode="decimal" value={edit @draft.cost}/></label>
    if @is_percent {
      <small class="muted">
        "Both are percentages of the price of all the fixed-price work on the quote."
      </small>
    }
  </div>
}

view RoleField(level: Level, edit role: Draft<Role>) {
  <label>
    "In {level.title}"
    <select value={edit @role}>
      for choice in Role.all { <option value={choice.name}>{choice.title}</option> }
    </select>
  </label>
}

fn report_lost_extras(had: [Line]) {
  scope = store.quote.scope()
  lost = had.filter(line => not scope.any(held => held.id == line.id)).map(line => line.name)
  if not lost.is_empty() {
    toasts.show("That took {locale.list(lost)} off the client's quote.", kind: :warning)
  }
}
