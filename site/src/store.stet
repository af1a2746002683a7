// The open project, which is saved in the browser and is the same in every tab.
import json
import storage
import extra/undo { History }
import ./private/project { Project, SavedProject }
import ./private/sample { sample_project }
import ./rules/choosing { Wish, grant }

pub type Side = client | studio

const slot_key = "project"

// Undo would erase another tab's change, so there's nothing to undo after one.
live saved = storage.slot<SavedProject>(
  slot_key,
  sample_project().saved(),
  on.outside_change: @history.clear(),
)

// The offer stays the very same value through a tick, which spares each card from comparing it.
live saved_offer = @saved.value.quote.offer
live offer = @saved_offer.opened()
live opened = @saved.value.opened_in(@offer)

// The history has only one side's steps at a time, so a client can't undo the studio's edits.
var history = History<Project>.new(max_steps: 100)
var last_to_act = Side.client

// The stored texts that can't be read. A save moves one from the slot's key to a key of its own.
var unread = find_unread()
live other_tabs = storage.watch(slot_key, on.outside_change: @unread = find_unread())

pub live quote = @opened.quote
pub live billing = @opened.billing
pub live heading = @opened.heading
pub live mends = @opened.mends
pub live is_unreadable = @saved.is_unreadable
pub live has_unread = not @unread.is_empty()

pub fn choose(wish: Wish) {
  change(:client, project => Project {
    ..project,
    quote: grant(project.quote, wish) else project.quote,
  })
}

pub fn dismiss_mends(side: Side) { change(side, project => Project { ..project, mends: [] }) }

// This has the costs in it, so package.stet lets only the studio's files call it.
pub fn private_project() -> Project { @opened }

// The same limit applies here, since `revised` is given the costs.
pub fn revise<E>(revised: pure fn(Project) -> Project fails E) fails E { change(:studio, revised) }

// And to these two, since an unreadable text may have costs in it.
pub fn unread_texts() -> List<Text> { @unread }

// It goes by the text, since another tab may have moved that and saved a quote in its place.
pub fn discard_unread(text: Str) {
  for key in unread_keys() {
    if Storage.get(:local, key) == text { _ = Storage.set(:local, key, none) }
  }

  @unread = find_unread()
}

fn find_unread() -> List<Text> {
  var texts = List<Text>()
  for key in unread_keys() {
    if Storage.get(:local, key) is some(text) and not texts.has(text) { texts.push(text) }
  }

  texts
}

fn unread_keys() -> List<Text> {
  var keys = Storage.keys(:local).filter(key => key.starts_with("{slot_key}.unread"))
  if Storage.get(:local, slot_key) is some(text) and json.try_decode<SavedProject>(text) is none {
    keys.push(slot_key)
  }

  keys
}

pub fn can_undo(side: Side) -> Bool { side == @last_to_act and @history.can_undo() }

pub fn can_redo(side: Side) -> Bool { side == @last_to_act and @history.can_redo() }

pub fn undo_step(side: Side) {
  var project = copy @opened
  if can_undo(side) and @history.undo(edit project) { save(project) }
}

pub fn redo_step(side: Side) {
  var project = copy @opened
  if can_redo(side) and @history.redo(edit project) { save(project) }
}

fn save(project: Project) {
  @saved.set(project.saved())
  @unread = find_unread()
}

fn change<E>(side: Side, changed: pure fn(Project) -> Project fails E) fails E {
  before = @saved.change(stored => {
    project = stored.opened()
    stored = changed(project).saved()
    project
  })

  @unread = find_unread()
  if before == @opened { return }

  if side != @last_to_act { @history.clear() }
  @last_to_act = side
  @history.record(before)
}
