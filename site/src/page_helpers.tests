import test_tabs { BrowserTab, css, open_blank_tab }

// Opens the page with few frames a second, which makes waiting cheap.
pub fn open_page() -> BrowserTab {
  tab = open_blank_tab()
  tab.visit("/")
  tab.set_frame_rate(5)
  tab
}

pub fn text_of(tab: BrowserTab, selector: Str) -> Text { tab.texts(css(selector)).join(" | ") }

pub fn click_canvas(tab: BrowserTab, x: F64, y: F64) {
  tab.point_at(css("canvas"), x, y)
  tab.pointer_down()
  tab.pointer_up()
}

// Pastes a chat, and leaves its replay paused at the first message.
pub fn open_chat(text: Str) -> BrowserTab {
  tab = open_page()
  tab.click("Paste your chat")
  tab.paste("Times and senders", text)
  tab.click("Make the weather")
  tab.click("Pause")
  tab
}

// Steps through the whole replay, and returns what the ticker says of each message.
pub fn replay_of(tab: BrowserTab) -> List<Text> {
  last = tab.attribute("Message", "max")?.to_int() else panic("the slider has no end")
  var said = List<Text>()
  for position in 1..=last {
    tab.type("Message", "{position}")
    said.push(text_of(tab, ".ticker"))
  }

  said
}

// Its pauses are 1, 2 and 57 minutes; 0, 1, 1 and 118; 1 and 179; and 1. The lines are out of
// order.
pub const small_chat = """
  2027-02-01 12:00 Cy
  2027-02-01 12:01 Cy
  2027-02-01 09:00 Ann
  2027-02-01 09:01 Bob
  2027-02-01 09:03 Bob
  2027-02-01 10:00 Bob
  2027-02-01 10:00 Ann
  2027-02-01 10:01 Cy
  2027-02-01 10:02 Bob
  2027-02-01 15:00 Ann
  2027-02-01 15:01 Bob
  """
