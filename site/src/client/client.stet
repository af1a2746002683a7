// The customer's view. package.stet keeps every file in this folder away from the studio's costs.
import icons { Icon }
import widgets/tabs
import ../store
import ../undo_buttons { UndoButtons }
import ./chooser { Chooser }
import ./printout { Printout }

table Screen | title: Str {
  options    | "Options"
  finished   | "Finished quote"
}

pub view ClientView(on.leave) {
  var screen = Screen.options

  <header class="bar">
    <strong class="studio-name">{store.heading.studio}</strong>
    <tabs.Tabs
      id="screens"
      aria-label="Screens"
      items={Screen.all}
      selected={@screen}
      on.select={@screen = value}
    >
      view label(tab) { {tab.title} }
    </tabs.Tabs>
    <div class="tools">
      <UndoButtons side={:client}/>
      <button class="ghost" aria-label="Studio view" on.click={on.leave()}>
        <Icon name={icons.lock}/><span class="wide-only">"Studio view"</span>
      </button>
      <button class="primary" on.click={Window.print()}><Icon name={icons.printer}/>"Print"</button>
    </div>
  </header>
  <tabs.Panel id="screens">
    match @screen {
      :options => <Chooser/>
      :finished => <main>
        <Printout heading={store.heading} quote={store.quote} billing={store.billing}/>
      </main>
    }
  </tabs.Panel>
}
