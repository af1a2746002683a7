// The seller's view, which is the only one that shows costs.
import icons { Icon }
import widgets/toasts
import ../private/line_form { LineForm }
import ../rules/billing { Billing }
import ../rules/line { LineId }
import ../store
import ../undo_buttons { UndoButtons }
import ./billing_editor { BillingEditor }
import ./details_editor { DetailsEditor }
import ./file_menu { FileMenu }
import ./line_editor { LineEditor }
import ./lines_table { LinesTable }
import ./margins { Margins }
import ./order_editor { OrderEditor }
import ./rule_map { DeadEnds, RuleMap }
import ./unread { UnreadQuotes }

type Editor = line(LineForm) | billing(Billing) | details | order

pub view StudioView(on.leave) {
  var editing: Editor? = none

  live project = store.private_project()

  fn open_line(id: LineId) {
    line = store.quote.offer.line(id) else return
    @editing = :line(LineForm.of(line, @project.costs.get(id)))
  }

  <header class="bar dark">
    <strong class="studio-name">"Studio view"</strong>
    <span class="caution wide-only"><Icon name={icons.eye}/>"Private costs are showing"</span>
    <div class="tools">
      <UndoButtons side={:studio}/>
      <button class="leave" autofocus on.click={on.leave()}>
        <Icon name={icons.presentation}/>"Client view"
      </button>
    </div>
  </header>
  <main>
    <header>
      <hgroup>
        <p class="eyebrow">{store.heading.addressed("Costing")}</p>
        <h1>{store.heading.title()}</h1>
      </hgroup>
      <FileMenu/>
      <button on.click={@editing = :details}><Icon name={icons.pencil}/>"Edit details"</button>
      <button on.click={@editing = :billing(store.billing)}>
        <Icon name={icons.percent}/>"Discounts, tax and payments"
      </button>
    </header>
    <UnreadQuotes/>
    <Margins quote={store.quote} billing={store.billing} costs={@project.costs}/>
    <div class="workbench">
      <section class="panel">
        <header>
          <h2>"Lines"</h2>
          <button
            class="ghost"
            disabled={store.quote.offer.lines.size < 2}
            on.click={@editing = :order}
          >
            <Icon name={icons.arrow_up_down}/>"Reorder"
          </button>
          <button class="primary" on.click={@editing = :line(LineForm {})}>
            <Icon name={icons.plus}/>"Add a line"
          </button>
        </header>
        <LinesTable
          lines={store.quote.offer.lines}
          costs={@project.costs}
          on.open={open_line(value)}
        />
      </section>
      <section class="panel">
        <header><h2>"Rules"</h2></header>
        <RuleMap offer={store.quote.offer} on.open={open_line(value)}/>
        <DeadEnds offer={store.quote.offer}/>
      </section>
    </div>
  </main>
  if @editing is some(editor) {
    match editor {
      :line(opened) => <LineEditor opened={opened} on.close={@editing = none}/>
      :billing(opened) => <BillingEditor opened={opened} on.close={@editing = none}/>
      :details => <DetailsEditor on.close={@editing = none}/>
      :order => <OrderEditor on.close={@editing = none}/>
    }
  }
  <toasts.ToastList/>
}
