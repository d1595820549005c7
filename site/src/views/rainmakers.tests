import test_tabs { BrowserTab, css, open_blank_tab, wait }
import ../page_helpers {
  open_at_half_an_hour, open_chat, paste_chat, replay_of, small_chat, storms_in, text_of,
}

with test_tabs

test "each coworker's starts, ends, monologues and messages are counted" {
  tab = open_chat(small_chat)
  expect text_of(tab, ".rainmakers tbody tr")
    == "Ann 2 0 0 3 Mute | Cy 1 1 1 3 Mute | Bob 1 3 0 5 Mute"
}

const chat_with_bot = """
  2027-01-04
  09:00 Builds
  09:01 Ann
  09:02 Bob
  09:03 Builds
  12:00 Builds
  15:00 Ann
  15:01 Cy
  15:02 Bob
  """

const storms_with_bot: List<Text> = [
  "Watch storm 1 Mon 4 Jan, 09:00 Pile-on Builds Builds 4 3 min",
  "Watch storm 2 Mon 4 Jan, 12:00 Monologue Builds Builds 1 0 s",
  "Watch storm 3 Mon 4 Jan, 15:00 Pile-on Ann Bob 3 2 min",
]

fn muted_in(tab: BrowserTab) -> Text { text_of(tab, ".muted-people li") }

// The report's last line, on the page and as it's copied.
fn report_endings(tab: BrowserTab) -> List<Text> {
  tab.click("Copy")
  copied = tab.copied() else panic("nothing was copied")
  [tab.texts(css(".bulletin p")).last() else "", copied.lines().last() else ""]
}

test "a muted bot leaves the storms, the figures and the pauses, and is listed" {
  tab = open_at_half_an_hour(chat_with_bot)
  expect text_of(tab, ".totals")
    == "8 messages fell in 3 storms: 1 monologue, 0 duets and 2 pile-ons."
  expect storms_in(tab) == storms_with_bot and muted_in(tab) == ""
  expect tab.is_visible("Over 30 s, up to 1 min: 5 pauses")

  tab.click("Mute Builds")
  expect text_of(tab, ".totals")
    == "5 messages fell in 2 storms: 0 monologues, 1 duet and 1 pile-on."
  expect storms_in(tab) == [
    "Watch storm 1 Mon 4 Jan, 09:01 Duet Ann Bob 2 1 min",
    "Watch storm 2 Mon 4 Jan, 15:00 Pile-on Ann Bob 3 2 min",
  ]
  expect text_of(tab, ".rainmakers tbody tr")
    == "Ann 2 0 0 2 Mute | Bob 0 2 0 2 Mute | Cy 0 0 0 1 Mute"
  expect tab.is_visible("Over 30 s, up to 1 min: 3 pauses")
  expect muted_in(tab) == "Builds 3 messages Unmute"
  expect report_endings(tab) == ["Muted: Builds.", "Muted: Builds."]
}

test "all but the last person can be muted, and unmuting them brings the storms back" {
  set_time_limit(120s)
  tab = open_at_half_an_hour(chat_with_bot)
  tab.click("Mute Builds")
  tab.click("Mute Cy")
  expect storms_in(tab) == [
    "Watch storm 1 Mon 4 Jan, 09:01 Duet Ann Bob 2 1 min",
    "Watch storm 2 Mon 4 Jan, 15:00 Duet Ann Bob 2 2 min",
  ]
  expect not tab.is_disabled("Mute Ann")

  tab.click("Mute Bob")
  expect text_of(tab, ".totals")
    == "2 messages fell in 2 storms: 2 monologues, 0 duets and 0 pile-ons."
  expect tab.is_disabled("Mute Ann")
  expect muted_in(tab) == "Builds 3 messages Unmute | Bob 2 messages Unmute | Cy 1 message Unmute"
  expect report_endings(tab) == ["Muted: Builds, Bob and Cy.", "Muted: Builds, Bob and Cy."]

  for name in ["Cy", "Builds", "Bob"] { tab.click("Unmute {name}") }
  expect storms_in(tab) == storms_with_bot and muted_in(tab) == ""
  expect report_endings(tab).all(line => line.starts_with("Fog"))
}

test "muting leaves the cutoff, and Reset goes to the one for those who remain" {
  tab = open_chat("09:00 Ann\n09:01 Bob\n12:00 Builds\n12:01 Builds")
  expect text_of(tab, ".cutoff b") == "15 min" and tab.is_disabled("Reset")
  tab.click("Mute Builds")
  expect text_of(tab, ".cutoff b") == "15 min"
  tab.click("Reset")
  expect text_of(tab, ".cutoff b") == "30 min"
  tab.click("Unmute Builds")
  expect text_of(tab, ".cutoff b") == "30 min" and not tab.is_disabled("Reset")
}

test "a muted line still tells which day the next one is on" {
  tab = open_at_half_an_hour("23:00 Ann\n08:00 Builds\n23:10 Bob")
  tab.click("Mute Builds")
  expect storms_in(tab) == [
    "Watch storm 1 Day 1, 23:00 Monologue Ann Ann 1 0 s",
    "Watch storm 2 Day 2, 23:10 Monologue Bob Bob 1 0 s",
  ]
}

test "a muted sender's follow-ups go with them" {
  text = "Ann  9:00 AM\nhi\nBuilds  9:01 AM\nfailed\n9:02\npassed\nBob  9:03 AM\nok"
  tab = open_at_half_an_hour(text)
  tab.click("Mute Builds")
  expect text_of(tab, ".storm h2") == "Duet, 2 messages"
  expect replay_of(tab) == ["Day 1, 09:00 · Ann", "Day 1, 09:03 · Bob"]
  expect muted_in(tab) == "Builds 2 messages Unmute"
}

test "muting keeps the view and the dialog's text, and making the weather again undoes it" {
  tab = open_at_half_an_hour(chat_with_bot)
  tab.click("Calendar")
  tab.click("Mute Builds")
  expect tab.name_of(css("canvas")) == "A week's calendar with 2 storms"

  tab.click("Paste your chat")
  expect tab.value("Times and senders") == chat_with_bot
  expect text_of(tab, ".summary").starts_with("Found 8 messages from Builds, Ann and 2 others,")
  tab.click("Cancel")
  expect muted_in(tab) == "Builds 3 messages Unmute"

  tab.click("Paste your chat")
  tab.click("Make the weather")
  expect storms_in(tab) == storms_with_bot and muted_in(tab) == ""
}

test "going back to the sample unmutes everyone" {
  tab = open_chat(chat_with_bot)
  tab.click("Mute Builds")
  tab.click("Back to the sample")
  expect muted_in(tab) == "" and text_of(tab, ".totals").starts_with("279 messages")
}

test "muting and unmuting pause the replay at its first message, even from past its new end" {
  tab = open_chat(chat_with_bot)
  tab.type("Message", "7")
  tab.click("Play")
  tab.click("Mute Builds")
  expect text_of(tab, ".ticker") == "Mon 4 Jan, 09:01 · Ann" and tab.is_visible("Play")
  expect tab.attribute("Message", "max") == "5"

  tab.click("Watch storm 2")
  tab.click("Unmute Builds")
  expect text_of(tab, ".ticker") == "Mon 4 Jan, 09:00 · Builds" and tab.is_visible("Play")
}

fn focus_after(tab: BrowserTab, key: Str) -> Text {
  tab.press(key)
  tab.name_of(css(":focus"))
}

test "the keyboard keeps its place as the buttons come and go" {
  tab = open_chat(small_chat)
  tab.focus("Mute Ann")
  expect focus_after(tab, "tab") == "Mute Cy"
  expect focus_after(tab, "enter") == "Mute Bob"
  expect text_of(tab, ".rainmakers [aria-live]").contains("Muted Cy.")

  // Ann's button is now disabled.
  expect focus_after(tab, "space") == "Unmute Bob"
  expect focus_after(tab, "enter") == "Unmute Cy"
  expect focus_after(tab, "enter") == "Mute Cy"
  expect text_of(tab, ".rainmakers [aria-live]").contains("Unmuted Cy.")
}

fn crowd(size: Int) -> Text {
  List.filled_by(size, i => "9:{i.zero_pad(2)} P{i}").join("\n")
}

test "muting the only person on the table's last page turns back a page" {
  tab = open_chat(crowd(26))
  tab.click(css(".rainmakers [aria-label='Next page']"))
  tab.focus("Mute P25")
  expect focus_after(tab, "enter") == "Mute P0"
  expect tab.count(css(".rainmakers tbody tr")) == 25
  tab.focus("Unmute P25")
  expect focus_after(tab, "enter").starts_with("Mute P")
}

test "the table keeps its order and its pages when someone is muted" {
  tab = open_chat(crowd(26))
  tab.type(css(".rainmakers select"), "10")
  tab.click(css(".rainmakers th button", text: "Ended"))
  sorted_by = text_of(tab, ".rainmakers th[aria-sort]")
  tab.click("Mute P3")
  expect text_of(tab, ".rainmakers th[aria-sort]") == sorted_by == "Ended"
  for _ in 0..2 { tab.click(css(".rainmakers [aria-label='Next page']")) }
  expect tab.count(css(".rainmakers tbody tr")) == 5
}

test "on a phone, a long name and its button are in view together" {
  set_time_limit(120s)
  (first, second) = ("Wolfeschlegelsteinhausenbergerdorff-the-1st", "B".repeat(60))
  tab = open_blank_tab()
  tab.add_touch_screen()
  tab.visit("/")
  tab.set_frame_rate(5)
  paste_chat(tab, "9:00 {first}\n9:01 {second}\n9:02 Ann")
  tab.click("Make the weather")
  tab.tap("Mute {second}")
  for width in [320, 360, 660, 1000] {
    tab.resize(width, 740)
    wait(400ms)
    panel = tab.bounding_box(css(".rainmakers"))
    for (name, button) in [(first, "Mute {first}"), (second[..], "Unmute {second}")] {
      (left, right) = (tab.bounding_box(css(".rainmakers b", text: name)), tab.bounding_box(button))
      expect panel.x < left.x and left.x + left.width <= right.x
      expect right.x + right.width < panel.x + panel.width and right.height >= 32.0
    }
  }
}
