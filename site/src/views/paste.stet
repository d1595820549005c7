// The dialog for pasting a chat, which previews what it has understood.
import browser
import locale
import time { Date }
import uploads
import widgets/dialog
import ../draft { Draft, Opened }
import ../reading/chat { Chat, read_chat }
import ../reading/dates { DateOrder }
import ../reading/skipped { Skipped, timed_and_untimed }
import ../replay
import ../station
import ../wording

const most_skipped_shown = 50
const example = """
  2027-01-04 09:02 Priya
  2027-01-04 09:03 Marcus
  2027-01-04 11:20 Dev
  """

// The draft outlives the dialog, so a stray click outside doesn't lose it.
var draft = Draft()
var refused_files = List<Text>()

fn set_draft(text: Str) {
  @draft.set_text(text)
  @refused_files = []
}

fn undo() {
  @draft.undo()
  @refused_files = []
  Window.focus("draft")
}

// The list is cleared here, so files that wait their turn don't hide what became of those ahead.
fn open_files(files: List<File>) {
  @refused_files = []
  read_files(files)
}

action read_files(files: List<File>) {
  queue if running

  var opened = List<Opened>()
  for file in files {
    // Some files that aren't text, such as an empty zip, are still valid UTF-8.
    text = await Files.read_text(file)
    is_binary = text is some(found) and found.contains("\u{0}")
    opened.push(Opened { name: Files.name(file), text: if is_binary { none } else { text } })
  }

  @refused_files += @draft.open(opened)
}

fn device_date() -> Date {
  locale.local_date(Clock.now()) else panic("the device doesn't know its own zone")
}

pub view PasteDialog(on.close) {
  var today = device_date()
  live copied_on = @draft.current.copied_on else @today
  live chat = read_chat(@draft.current.text, order: @draft.current.order, copied_on: @copied_on)

  // The dialog may have been left open overnight.
  task keep_today {
    restart on @draft.current.text

    @today = device_date()
  }

  fn submit() {
    if @chat.messages.is_empty() { return }
    replay.start_over()
    station.show(@chat)
    on.close()
  }

  <dialog.Dialog class="paste" aria-label="Your chat" on.close={on.close()}>
    <form on.submit={submit()}>
      <h2>"What's the weather like in your chat?"</h2>
      <p class="muted">
        "A straight copy from your work chat works: select, copy and paste it here. So does an "
        "export, or a list of times and senders. If anything is misread, give every line a full "
        "date, a time and a name, and nothing else. Nothing is sent anywhere, or saved."
      </p>
      <uploads.DropZone on.files={open_files(value)}>
        <textarea
          id="draft"
          aria-label="Times and senders"
          autofocus
          spellcheck="false"
          placeholder={example}
          value={@draft.current.text}
          on.input={set_draft(value)}
        ></textarea>
      </uploads.DropZone>
      if not @refused_files.is_empty() {
        <p class="danger" role="alert">{refusal_of(@refused_files)}</p>
      }
      if @draft.replaced is not none {
        <div class="row">
          "Your earlier text was replaced."
          <button type="button" on.click={undo()}>"Undo"</button>
        </div>
      }
      <p class="summary" role="status">
        if not @draft.current.text.is_blank() { {summary_of(@chat)} }
      </p>
      if @chat.has_recent_dates { <CopiedOn used={@copied_on}/> }
      if @chat.date_order is some(used) { <OrderPicker used={used}/> }
      if not @chat.skipped.is_empty() { <SkippedLines skipped={@chat.skipped}/> }
      <footer>
        <uploads.FileButton
          accept=".txt,.csv,.tsv,.log"
          multiple={false}
          on.files={open_files(value)}
        >
          "Open a file"
        </uploads.FileButton>
        <button type="button" class="ghost" on.click={on.close()}>"Cancel"</button>
        <button class="primary" disabled={@chat.messages.is_empty()}>"Make the weather"</button>
      </footer>
    </form>
  </dialog.Dialog>
}

fn refusal_of(names: [Text]) -> Text {
  problem = if names.size == 1 { "isn't a text file" } else { "aren't text files" }
  "{names.join(", ")} {problem}, so nothing was opened. A zip has to be unpacked first."
}

fn summary_of(chat: Chat) -> Text {
  times = chat.messages.map(message => message.at)
  (some(first), some(last)) = (times.min(), times.max())
    else return "No messages yet. A line needs a time and a sender, such as 09:02 Priya."

  "Found {times.size.with_noun("message", "messages")} from {wording.listed(chat.people)}, "
    + "between {wording.moment(first, chat.has_dates)} and {wording.moment(last, chat.has_dates)}."
}

view CopiedOn(used: Date?) {
  <label class="row">
    "Copied on"
    <input type="date" value={used} on.input={@draft.choose_copied_on(value)}/>
  </label>
}

view OrderPicker(used: DateOrder) {
  <div class="row">
    "4/1 means"
    <div class="segmented" role="group" aria-label="Order of dates">
      <button
        type="button"
        aria-pressed={used == :day_first}
        on.click={@draft.choose_order(:day_first)}
      >
        "4 January"
      </button>
      <button
        type="button"
        aria-pressed={used == :month_first}
        on.click={@draft.choose_order(:month_first)}
      >
        "April 1"
      </button>
    </div>
  </div>
}

view SkippedLines(skipped: [Skipped]) {
  live groups = timed_and_untimed(skipped)

  (timed, untimed) = @groups

  <details>
    <summary>
      <span>
        if timed.is_empty() {
          {untimed.size.with_noun("line", "lines")}
        } else {
          <span class="warning">"{timed.size.with_noun("line", "lines")} with a time"</span>
          if not untimed.is_empty() { " and {untimed.size.with_noun("other line", "other lines")}" }
        }
        " will be left out"
      </span>
    </summary>
    <ul>
      <SkippedItems skipped={timed} is_warning={true}/>
      <SkippedItems skipped={untimed} is_warning={false}/>
    </ul>
  </details>
}

view SkippedItems(skipped: [Skipped], is_warning: Bool) {
  for line in skipped[..min(skipped.size, most_skipped_shown)] {
    <li class.warning={is_warning}>
      "Line {line.line_number} {line.problem.explanation}: "
      <code>{line.text.first_chars(60)}</code>
    </li>
  }
  if skipped.size > most_skipped_shown {
    <li class.warning={is_warning}>"…and {skipped.size - most_skipped_shown} more"</li>
  }
}
