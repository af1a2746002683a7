import site
import widgets/dialog
import widgets/shortcuts
import widgets/tooltips
import ./client/client { ClientView }
import ./client/printout { Printout }
import ./mends_notice { MendsNotice }
import ./store { Side }
import ./studio/studio { StudioView }

const config = site.Config { base: "./" }

// This isn't saved or kept in the address, so a reload can't bring the costs up.
var side = Side.client

// Nor can Back, though the browser may keep a page just as it was left.
task put_costs_away {
  run while @side == :studio

  await Window.wait_for(["pagehide"])
  leave_studio()
}

type Shortcut = undo | redo

const commands = [
  shortcuts.Command { id: Shortcut.undo, label: "Undo", keys: "mod+z" },
  shortcuts.Command { id: Shortcut.redo, label: "Redo", keys: "mod+shift+z" },
]

fn run(shortcut: Shortcut) {
  match shortcut {
    :undo => store.undo_step(@side)
    :redo => store.redo_step(@side)
  }
}

// An unreadable quote is discarded only after a yes.
claim before store.discard_unread(_) { dialog.confirm returned true }

claim before enter_studio() { dialog.confirm returned true }

fn enter_studio() {
  @side = :studio
  Window.scroll("html", 0, 0)
}

fn leave_studio() {
  @side = :client
  Window.scroll("html", 0, 0)
}

action ask_to_enter_studio() {
  skip if running

  detail =
    "The studio view has your private costs and margins. Check that the client isn't looking."
  if await dialog.confirm("Open the studio view?", detail: detail, accept: "Show costs") {
    enter_studio()
  }
}

view Page() {
  var keys = shortcuts.Listener()

  <title>{store.heading.addressed("Quote")}</title>
  <div
    class="on-screen"
    on.keydown={if @keys.press(event, commands) is some(shortcut) { run(shortcut) }}
  >
    if store.has_unread {
      <p class="alert warning notice" role="alert">
        if store.is_unreadable {
          "The saved quote couldn't be read, so this is the sample."
        } else {
          "The saved quote couldn't be read, so this one has taken its place. The studio view has the old text."
        }
      </p>
    }
    <MendsNotice side={@side}/>
    if @side == :studio {
      <StudioView on.leave={leave_studio()}/>
    } else {
      <ClientView on.leave={ask_to_enter_studio()}/>
    }
    <dialog.ConfirmDialog/>
    <tooltips.Tooltips/>
  </div>

  // Whatever is on the screen, this is all that a printer gets.
  <div class="on-paper">
    <Printout heading={store.heading} quote={store.quote} billing={store.billing}/>
  </div>
}
