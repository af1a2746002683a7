import locale
import widgets/dialog
import widgets/toasts
import ../private/line_form { LineForm, Pricing, deleted_from }
import ../private/project { Project }
import ../rules/editing { dependents }
import ../rules/line { Level, Line, LineId, Role, Roles }
import ../store
import ./discarding { AskBeforeLeaving, may_close }
import ./line_picker { LinePicker }

type Request = save(LineForm) | delete(LineId, named: List<LineId>)

fn carried_out(request: Request, opened: LineForm, project: Project) -> Project {
  opened.check_is_current(project)
  match request {
    :save(typed) => typed.saved_in(project)
    :delete(id, named) => deleted_from(project, id, named)
  }
}

data Searches { requires: Text = "", replaces: Text = "", excludes: Text = "" }

pub view LineEditor(initial: LineForm, on.close) {
  var entry = initial
  var searches = Searches {}
  var problem = ""

  live others = store.quote.offer.lines.filter(line => line.id != initial.id)
  live unpicked =
    [@searches.requires, @searches.replaces, @searches.excludes].filter(text => not text.is_blank())
  live is_changed = @entry != initial or not @unpicked.is_empty()

  // A problem is about what was in the form when it was sent.
  task clear_problem {
    restart on @entry, @searches

    @problem = ""
  }

  fn save() {
    if @unpicked.first() is some(text) {
      @problem = "“{text}” isn't a rule yet. Pick a line from its list, or clear it."
    } else {
      send(:save(@entry))
    }
  }

  fn send(request: Request) {
    (opened, had) = (copy initial, store.quote.extras())
    store.revise(project => carried_out(request, opened, project)) catch refusal {
      @problem = refusal.message
      return
    }

    report_lost_extras(had)
    on.close()
  }

  action ask_to_delete(id: LineId) {
    skip if running

    affected = dependents(store.quote.offer, id)
    if store.quote.offer.line(id) is some(line) and not affected.is_empty() {
      if not await may_delete(line, affected) { return }
    }

    send(:delete(id, affected.map(line => line.id)))
  }

  action ask_to_close() {
    skip if running

    if await may_close(@is_changed) { await on.close() }
  }

  <dialog.Sheet
    side={:right}
    class="editor"
    aria-labelledby="editor-title"
    on.close={ask_to_close()}
  >
    <form on.submit={save()}>
      <h2 id="editor-title">
        if initial.id is none { "New line" } else { "Edit line" }
      </h2>
      <label>"Name" <input autofocus value={edit @entry.name}/></label>
      <label>"Description for the client" <input value={edit @entry.detail}/></label>
      <PriceFields entry={edit @entry}/>
      <label><input type="checkbox" checked={edit @entry.is_untaxed}/>"Not taxed"</label>
      <RoleFields roles={edit @entry.roles}/>
      <LinePicker
        label="Requires"
        hint="These are added with it."
        lines={@others}
        ids={edit @entry.requires}
        search={edit @searches.requires}
      />
      <LinePicker
        label="Replaces"
        hint="It stands in for these and whatever they replace, and takes on their rules."
        lines={@others}
        ids={edit @entry.replaces}
        search={edit @searches.replaces}
      />
      <LinePicker
        label="Excludes"
        hint="These are never sold with it."
        lines={@others}
        ids={edit @entry.excludes}
        search={edit @searches.excludes}
      />
      <div class="actions">
        if not @problem.is_empty() { <p class="alert danger" role="alert">{@problem}</p> }
        if initial.id is some(id) {
          <button type="button" class="ghost delete" on.click={ask_to_delete(id)}>
            "Delete line"
          </button>
        }
        <button type="button" on.click={on.close()}>"Cancel"</button>
        <button class="primary">"Save line"</button>
      </div>
    </form>
  </dialog.Sheet>
  if @is_changed { <AskBeforeLeaving/> }
}

fn may_delete(deleted: Line, affected: [Line]) -> Bool {
  upgrades = affected.filter(line => line.is_upgrade_of(deleted))
  needy = affected.filter(line => not line.is_upgrade_of(deleted))
  detail = sentence(needy, "requires it", "require it")
    + sentence(upgrades, "is an upgrade of it", "are upgrades of it")
    + "The rules that name it will go too."
  await dialog.confirm(
    "Delete {deleted.name}?",
    detail: detail,
    accept: "Delete",
    decline: "Keep it",
    is_destructive: true,
  )
}

fn sentence(lines: [Line], of_one: Str, of_several: Str) -> Text {
  if lines.is_empty() { return "" }
  "{locale.list(lines.map(line => line.name))} {if lines.size == 1 { of_one } else { of_several }}. "
}

view PriceFields(edit entry: LineForm) {
  live unit: Text = if @entry.pricing == :percent { "%" } else { store.heading.currency.code }

  <div class="thirds">
    <label>
      "Priced as"
      <select value={edit @entry.pricing}>
        for pricing in Pricing.all { <option value={pricing.name}>{pricing.title}</option> }
      </select>
    </label>
    <label>"Price ({@unit})" <input inputmode="decimal" value={edit @entry.price}/></label>
    <label>"Private cost ({@unit})" <input inputmode="decimal" value={edit @entry.cost}/></label>
    if @entry.pricing == :percent {
      <small class="muted">
        "Both are percentages of the price of all the fixed-price work on the quote."
      </small>
    }
  </div>
}

view RoleFields(edit roles: Roles) {
  <div class="thirds">
    for level in Level.all {
      <label>
        "In {level.title}"
        <select value={@roles.at(level)} on.change={@roles.set(level, value)}>
          for role in Role.all { <option value={role.name}>{role.title}</option> }
        </select>
      </label>
    }
  </div>
}

fn report_lost_extras(had: [Line]) {
  scope = store.quote.scope()
  lost = had.filter(line => not scope.any(held => held.id == line.id)).map(line => line.name)
  if not lost.is_empty() {
    toasts.show("That took {locale.list(lost)} off the client's quote.", kind: :warning)
  }
}
