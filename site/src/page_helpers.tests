import test_tabs { BrowserTab, css, open_blank_tab }

// The label of the dialog's text.
pub const field = "Times and senders"

// The slider's notches are the round cutoffs, from 30 seconds at notch 0.
const notch_of_half_an_hour = "9"

// Opens the page with few frames a second, which makes waiting cheap.
pub fn open_page() -> BrowserTab {
  tab = open_blank_tab()
  tab.visit("/")
  tab.set_frame_rate(5)
  tab
}

pub fn text_of(tab: BrowserTab, selector: Str) -> Text { tab.texts(css(selector)).join(" | ") }

pub fn click_canvas(tab: BrowserTab, x: F64, y: F64) {
  tab.point_at(css("canvas"), x, y)
  tab.pointer_down()
  tab.pointer_up()
}

// Opens the dialog and pastes into it.
pub fn paste_chat(tab: BrowserTab, text: Str) {
  tab.click("Paste your chat")
  tab.paste(field, text)
}

// Puts the dialog's chat on show, and leaves its replay paused at the first message.
pub fn make_weather(tab: BrowserTab) {
  tab.click("Make the weather")
  tab.click("Pause")
}

pub fn choose_half_an_hour(tab: BrowserTab) {
  tab.type("Cutoff", notch_of_half_an_hour)
  expect text_of(tab, ".cutoff b") == "30 min"
}

pub fn open_dialog(text: Str) -> BrowserTab {
  tab = open_page()
  paste_chat(tab, text)
  tab
}

// Opens the dialog on lines that have a bar between each and the next.
pub fn open_lines(lines: Str) -> BrowserTab { open_dialog(lines.replace("|", "\n")) }

pub fn open_chat(text: Str) -> BrowserTab {
  tab = open_dialog(text)
  make_weather(tab)
  tab
}

pub fn open_at_half_an_hour(text: Str) -> BrowserTab {
  tab = open_chat(text)
  choose_half_an_hour(tab)
  tab
}

// Opens the list of left-out lines, and returns how those items that match begin.
pub fn left_out(tab: BrowserTab, items: Str = "li") -> List<Text> {
  if tab.attribute(css("details"), "open") is none { tab.click(css("details summary")) }
  tab.texts(css("details {items}")).map(item => item.words().list()[..2].join(" "))
}

// The left-out lines that are in the warning color.
pub fn warnings(tab: BrowserTab) -> List<Text> { left_out(tab, ".warning:is(li)") }

// When the dialog says that its chat begins and ends.
pub fn span_in(tab: BrowserTab) -> Text { text_of(tab, ".summary").cut_text("between ").1 else "" }

pub fn storms_in(tab: BrowserTab) -> List<Text> { tab.texts(css(".log tbody tr")) }

// Steps through the whole replay, and returns what the ticker says of each message.
pub fn replay_of(tab: BrowserTab) -> List<Text> {
  last = tab.attribute("Message", "max")?.to_int() else panic("the slider has no end")
  var said = List<Text>()
  for position in 1..=last {
    tab.type("Message", "{position}")
    said.push(text_of(tab, ".ticker"))
  }

  said
}

// Makes the weather with a cutoff of 30 minutes, and returns what the ticker says of each message.
pub fn replay_draft(tab: BrowserTab) -> List<Text> {
  make_weather(tab)
  choose_half_an_hour(tab)
  replay_of(tab)
}

// What the ticker says of messages that were sent on Day 1, in the hour from nine.
pub fn after_nine(said: [(Int, Str)]) -> List<Text> {
  said.map(((minutes, name)) => "Day 1, 09:{minutes.zero_pad(2)} · {name}")
}

// Its pauses are 1, 2 and 57 minutes; 0, 1, 1 and 118; 1 and 179; and 1. The lines are out of
// order.
pub const small_chat = """
  2027-02-01 12:00 Cy
  2027-02-01 12:01 Cy
  2027-02-01 09:00 Ann
  2027-02-01 09:01 Bob
  2027-02-01 09:03 Bob
  2027-02-01 10:00 Bob
  2027-02-01 10:00 Ann
  2027-02-01 10:01 Cy
  2027-02-01 10:02 Bob
  2027-02-01 15:00 Ann
  2027-02-01 15:01 Bob
  """
