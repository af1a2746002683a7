// The seller's view, which is the only one that shows costs.
import icons { Icon }
import widgets/toasts
import ../private/line_form { LineForm }
import ../rules/line { LineId }
import ../store
import ../undo_buttons { UndoButtons }
import ./line_editor { LineEditor }
import ./lines_table { LinesTable }
import ./margins { Margins }
import ./rule_map { DeadEnds, RuleMap }

pub view StudioView(on.leave) {
  var editing: LineForm? = none

  live project = store.private_project()

  fn open_line(id: LineId) {
    line = store.quote.offer.line(id) else return
    @editing = LineForm.of(line, @project.costs.get(id))
  }

  <header class="bar dark">
    <strong class="studio-name">"Studio view"</strong>
    <span class="caution wide-only"><Icon name={icons.eye}/>"Private costs are showing"</span>
    <div class="tools">
      <UndoButtons side={:studio}/>
      <button class="leave" autofocus on.click={on.leave()}>
        <Icon name={icons.presentation}/>"Client view"
      </button>
    </div>
  </header>
  <main>
    <hgroup>
      <p class="eyebrow">{store.heading.addressed("Costing")}</p>
      <h1>{store.heading.title()}</h1>
    </hgroup>
    <Margins quote={store.quote} costs={@project.costs}/>
    <div class="workbench">
      <section class="panel">
        <header>
          <h2>"Lines"</h2>
          <button class="primary" on.click={@editing = LineForm {}}>
            <Icon name={icons.plus}/>"Add a line"
          </button>
        </header>
        <LinesTable
          lines={store.quote.offer.lines}
          costs={@project.costs}
          on.open={open_line(value)}
        />
      </section>
      <section class="panel">
        <header><h2>"Rules"</h2></header>
        <RuleMap offer={store.quote.offer} on.open={open_line(value)}/>
        <DeadEnds offer={store.quote.offer}/>
      </section>
    </div>
  </main>
  if @editing is some(initial) {
    <LineEditor initial={initial} on.close={@editing = none}/>
  }
  <toasts.ToastList/>
}
