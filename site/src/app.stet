import site
import widgets/dialog
import ./client/client { ClientView }
import ./client/printout { Printout }
import ./store
import ./studio/studio { StudioView }

const config = site.Config { base: "./" }

// This isn't saved or kept in the address, so neither a reload nor Back can bring the costs up.
var is_in_studio = false

claim before enter_studio() { dialog.confirm returned true }

fn enter_studio() {
  @is_in_studio = true
  Window.scroll("html", 0, 0)
}

fn leave_studio() {
  @is_in_studio = false
  Window.scroll("html", 0, 0)
}

action ask_to_enter_studio() {
  skip if running

  detail =
    "The studio view has your private costs and margins. Check that the client isn't looking."
  if await dialog.confirm("Open the studio view?", detail: detail, accept: "Show costs") {
    enter_studio()
  }
}

view Page() {
  <title>{store.heading.addressed("Quote")}</title>
  <div class="on-screen">
    if @is_in_studio {
      <StudioView on.leave={leave_studio()}/>
    } else {
      <ClientView on.leave={ask_to_enter_studio()}/>
    }
    <dialog.ConfirmDialog/>
  </div>

  // Whatever is on the screen, this is all that a printer gets.
  <div class="on-paper"><Printout heading={store.heading} quote={store.quote}/></div>
}
