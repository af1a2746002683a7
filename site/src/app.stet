import icons { Icon }
import site
import widgets/tabs
import ./client/chooser { Chooser }
import ./client/printout { Printout }
import ./store

const config = site.Config { base: "./" }

table Screen | title: Str {
  options    | "Options"
  finished   | "Finished quote"
}

var screen = Screen.options

view Page() {
  <div class="on-screen">
    <header class="bar">
      <strong class="studio-name">{store.heading.studio}</strong>
      <tabs.Tabs
        id="screens"
        aria-label="Screens"
        items={Screen.all}
        selected={@screen}
        on.select={@screen = value}
      >
        view label(tab) { {tab.title} }
      </tabs.Tabs>
      <div class="tools">
        <button class="primary" on.click={Window.print()}>
          <Icon name={icons.printer}/>"Print"
        </button>
      </div>
    </header>
    <tabs.Panel id="screens">
      match @screen {
        :options => <Chooser/>
        :finished => <main><Printout heading={store.heading} quote={store.quote}/></main>
      }
    </tabs.Panel>
  </div>

  // Whatever is on the screen, this is all that a printer gets.
  <div class="on-paper"><Printout heading={store.heading} quote={store.quote}/></div>
}
