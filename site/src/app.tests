import test_tabs { css, open_blank_tab, wait }
import time
import ./page_helpers { open_chat, open_page, storms_in, text_of }

with test_tabs

test "the page opens on a blue morning sky" {
  tab = open_page()
  wait(400ms)
  sky = tab.color_at(css("canvas"), 20.0, 20.0)
  expect sky.a == 255 and sky.b > sky.g > sky.r
}

test "the example in README.md makes a duet, a monologue and a pile-on" {
  tab = open_chat("""
    2027-01-04 09:02 Priya
    2027-01-04 09:03 Marcus
    2027-01-04 09:05 Priya
    2027-01-04 11:20 Dev
    2027-01-04 11:21 Dev
    2027-01-04 14:00 Marcus
    2027-01-04 14:01 Jo
    2027-01-04 14:02 Priya
    """)
  expect text_of(tab, ".cutoff b") == "15 min"
  expect storms_in(tab) == [
    "Watch storm 1 Mon 4 Jan, 09:02 Duet Priya Priya 3 3 min",
    "Watch storm 2 Mon 4 Jan, 11:20 Monologue Dev Dev 2 1 min",
    "Watch storm 3 Mon 4 Jan, 14:00 Pile-on Marcus Priya 3 2 min",
  ]
}

test "the replay starts by itself, and stays put while it's paused" {
  tab = open_page()
  expect text_of(tab, ".ticker") == "Mon 4 Jan, 09:02 · Priya"
  wait(2s)
  tab.click("Pause")
  paused_at = tab.value("Message")
  wait(2s)
  expect paused_at != "1" and tab.value("Message") == paused_at
}

test "the replay stops at the last message, and Play then starts it over" {
  tab = open_page()
  total = tab.attribute("Message", "max")?.to_int() else panic("the slider has no end")
  tab.type("Message", "{total - 3}")
  tab.click("10×")
  tab.click("Play")
  wait(1s)
  expect tab.value("Message") == "{total}" and tab.is_disabled("Next storm")
  tab.click("Play")
  expect tab.value("Message") == "1" and tab.is_disabled("Previous storm")
}

test "the buttons skip to the start of the next storm or the one before" {
  tab = open_page()
  tab.click("Next storm")
  tab.click("Next storm")
  expect text_of(tab, ".ticker") == "Mon 4 Jan, 12:45 · Marcus"
  expect text_of(tab, ".storm h2") == "Duet, 9 messages"
  tab.click("Previous storm")
  expect text_of(tab, ".ticker") == "Mon 4 Jan, 11:20 · Dev"
  expect text_of(tab, ".storm h2") == "Monologue, 5 messages"
}

test "the replay waits for someone who has asked for less motion" {
  tab = open_blank_tab()
  tab.set_reduced_motion(true)
  tab.visit("/")
  expect tab.is_visible("Play")
}

test "the page fits a phone, even with a crowd of long names" {
  lines = List.filled_by(30, i => "9:{i.zero_pad(2)} Wolfeschlegelsteinhausenbergerdorff-the-{i}th")
  tab = open_chat(lines.join("\n"))
  tab.resize(360, 740)
  wait(400ms)
  expect not tab.overflows_horizontally(css("html"))
  expect text_of(tab, ".storm h2") == "Pile-on, 30 messages"
}

test "Tab and the arrow keys reach everything that has a tooltip" {
  set_time_limit(120s)
  tab = open_chat("9:00 Ann")
  var tips = Set<Text>()
  for _ in 0..tab.count(css("button, input, select, [tabindex='0']")) {
    tab.press("tab")
    while tab.count(css("[data-tip]:focus")) == 1 {
      if not tips.add(tab.name_of(css("[data-tip]:focus"))) { break }
      tab.press("right")
    }
  }

  expect 0 < tips.size == tab.count(css("[data-tip]"))
}

test "random use doesn't break the page" {
  set_time_limit(120s)
  open_page().run_random_steps(30)
}

// Each day has five storms of ten messages, which have one, two, three, four and five voices.
fn long_export(days: Int) -> Text {
  var text = ""
  for day in 0..days {
    date = time.Date.from_day_number(20_000 + day)
    for storm in 0..5 {
      for step in 0..10 {
        text.add("[{date}, {9 + storm * 2}:0{step}:00] Person {step % (storm + 1)}: any news?\n")
      }
    }
  }

  text
}

test "an export of more than a year can be opened and seen in every view" {
  set_time_limit(120s)
  tab = open_page()
  tab.add_file("chat.txt", "text/plain", long_export(400).bytes)
  tab.click("Paste your chat")
  tab.drop_files("Times and senders", ["chat.txt"])
  tab.click("Make the weather")
  for name in ["Replay", "Calendar", "By kind"] {
    tab.click(name)
    wait(600ms)
  }

  expect text_of(tab, ".totals")
    == "20,000 messages fell in 2,000 storms: 400 monologues, 400 duets and 1,200 pile-ons."
}
