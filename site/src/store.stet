// The open project, which is saved in the browser and is the same in every tab.
import storage
import extra/undo { History }
import ./private/project { Project, SavedProject }
import ./private/sample { sample_project }
import ./rules/choosing { Wish, grant }

pub type Side = client | studio

// Undo would erase another tab's change, so there's nothing to undo after one.
live saved = storage.slot<SavedProject>(
  "project",
  sample_project().saved(),
  on.outside_change: @history.clear(),
)

// The offer stays the very same value through a tick, which spares each card from comparing it.
live saved_offer = @saved.value.quote.offer
live offer = @saved_offer.opened()
live opened = @saved.value.opened_in(@offer)

// The history has only one side's steps at a time, so a client can't undo the studio's edits.
var history = History<Project>.new(max_steps: 100)
var last_to_act = Side.client

pub live quote = @opened.quote
pub live heading = @opened.heading
pub live mends = @opened.mends
pub live is_unreadable = @saved.is_unreadable

pub fn choose(wish: Wish) {
  change(:client, project => Project {
    ..project,
    quote: grant(project.quote, wish) else project.quote,
  })
}

pub fn dismiss_mends(side: Side) { change(side, project => Project { ..project, mends: [] }) }

// This has the costs in it, so package.stet lets only the studio's files call it.
pub fn private_project() -> Project { @opened }

// The same limit applies here, since `revised` is given the costs.
pub fn revise<E>(revised: pure fn(Project) -> Project fails E) fails E { change(:studio, revised) }

pub fn can_undo(side: Side) -> Bool { side == @last_to_act and @history.can_undo() }

pub fn can_redo(side: Side) -> Bool { side == @last_to_act and @history.can_redo() }

pub fn undo_step(side: Side) {
  var project = copy @opened
  if can_undo(side) and @history.undo(edit project) { @saved.set(project.saved()) }
}

pub fn redo_step(side: Side) {
  var project = copy @opened
  if can_redo(side) and @history.redo(edit project) { @saved.set(project.saved()) }
}

fn change<E>(side: Side, changed: pure fn(Project) -> Project fails E) fails E {
  before = @saved.change(stored => {
    project = stored.opened()
    stored = changed(project).saved()
    project
  })

  if before == @opened { return }

  if side != @last_to_act { @history.clear() }
  @last_to_act = side
  @history.record(before)
}
