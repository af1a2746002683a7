// Stored quotes that couldn't be read. They may hold costs, so only the studio gets at them.
import browser
import icons { Icon }
import widgets/dialog
import ../store

pub view UnreadQuotes() {
  var asked_about: Text? = none

  live texts = store.unread_texts()

  // Unlike an action, a task stops with its view, so the question can't outlast the studio's.
  task ask_to_discard {
    run while @asked_about is some(text)

    if await dialog.confirm(
      "Discard the unreadable quote?",
      detail: "This can't be undone, so download it first if you may need it.",
      accept: "Discard for good",
      is_destructive: true,
    ) {
      store.discard_unread(text)
    }

    @asked_about = none
  }

  if @texts.is_empty() { return }
  <section class="panel unread">
    <h2>"Quotes that couldn't be read"</h2>
    <ul class="list">
      for at, text in @texts key at {
        <li>
          <div>
            "Stored text {at + 1}"
            <small>{text.char_count().with_noun("character", "characters")}</small>
          </div>
          <button on.click={Files.download(File([text], "Unreadable quote {at + 1}.txt"))}>
            <Icon name={icons.download}/>"Download"
          </button>
          <button class="ghost danger" on.click={@asked_about = text}>"Discard"</button>
        </li>
      }
    </ul>
  </section>
}
