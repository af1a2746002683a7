// The browser keeps one project at a time, and a studio keeps its others as files.
import browser
import icons { Icon }
import json
import uploads
import widgets/dialog
import widgets/menus { Menu, MenuItem }
import widgets/toasts
import ../private/project { Project, SavedProject }
import ../private/sample { sample_project }
import ../store

pub view FileMenu() {
  var is_opening = false

  <Menu>
    view label() { <Icon name={icons.folder}/>"File" }
    <MenuItem on.click={download()}>"Save a copy, with costs"</MenuItem>
    <MenuItem on.click={@is_opening = true}>"Open a saved copy"</MenuItem>
    <hr/>
    <MenuItem on.click={switch_to(:next_client)}>"New client, same lines"</MenuItem>
    <MenuItem on.click={switch_to(:blank)}>"New blank quote"</MenuItem>
    <MenuItem on.click={switch_to(:sample)}>"Open the sample"</MenuItem>
  </Menu>
  if @is_opening { <OpenDialog on.close={@is_opening = false}/> }
}

fn download() {
  name = "{store.heading.addressed("Private costing")}.json"
  Files.download(File([json.encode(store.private_project().saved())], name))
}

type Start = next_client | blank | sample

// `project` is as it stands after the yes, since another tab may change it during the question.
fn started(start: Start, project: Project) -> Project {
  match start {
    :next_client => project.for_next_client()
    :blank => project.emptied()
    :sample => sample_project()
  }
}

action switch_to(start: Start) {
  skip if running

  detail = "This browser keeps one quote at a time, so save a copy first if you'll need this one."
  if await dialog.confirm(
    "Replace the open quote?",
    detail: detail,
    accept: "Replace",
    is_destructive: true,
  ) {
    store.revise(project => started(start, project))
  }
}

view OpenDialog(on.close) {
  var has_failed = false

  action open(file: File) {
    skip if running

    text = await Files.read_text(file)
    if text is some(contents) and json.try_decode<SavedProject>(contents) is some(saved) {
      project = saved.opened()
      store.revise(_ => project)
      toasts.show("Opened {project.heading.title()}.", kind: :success)
      await on.close()
    } else {
      @has_failed = true
    }
  }

  <dialog.Dialog aria-labelledby="open-title" on.close={on.close()}>
    <h2 id="open-title">"Open a saved copy"</h2>
    <p class="muted">"It replaces the quote that's open now."</p>
    <uploads.DropZone class="empty" on.files={for file in value { open(file) }}>
      <p>"Drop the file here, or"</p>
      <uploads.FileButton
        accept=".json"
        multiple={false}
        on.files={for file in value { open(file) }}
      >
        "Choose a file"
      </uploads.FileButton>
    </uploads.DropZone>
    if @has_failed {
      <p class="alert danger" role="alert">"That file isn't a quote that this page can open."</p>
    }
    <footer><button on.click={on.close()}>"Cancel"</button></footer>
  </dialog.Dialog>
}
