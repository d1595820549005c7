import test_tabs { css, role, wait }
import time
import ../page_helpers { open_chat, small_chat, text_of }

with test_tabs

test "the learned cutoff is shown, with the pauses that it came from" {
  tab = open_chat(small_chat)
  expect text_of(tab, ".cutoff b") == "10 min" and tab.is_disabled("Reset")
  expect tab.has_text(css(".lesson"), "1 min within a conversation and 1 h 58 min between two")
  expect tab.is_visible(role(:img, "Over 30 s, up to 1 min: 5 pauses"))
  expect tab.name_of(css(".bars .edge")) == "Over 7 min, up to 10 min: 0 pauses"
  expect tab.count(css(".bars .lull")) == 13
}

test "another cutoff divides the storms again, and keeps the replay on its message" {
  tab = open_chat(small_chat)
  tab.type("Message", "5")
  tab.type("Cutoff", "11")
  expect text_of(tab, ".cutoff b, .storm h2") == "1 h | Pile-on, 7 messages"
  expect text_of(tab, ".storm dd") == "Ann | Bob | Mon 1 Feb, 09:00 | 1 h 2 min | 3 | 57 min"
  tab.type("Cutoff", "0")
  expect text_of(tab, ".cutoff b, .storm h2") == "30 s | Duet, 2 messages"
  tab.click("Reset")
  expect text_of(tab, ".cutoff b, .storm h2") == "10 min | Pile-on, 4 messages"
  expect text_of(tab, ".ticker") == "Mon 1 Feb, 10:00 · Ann"
}

test "a chat with nothing to learn from says so, and its cutoff isn't kept for the next" {
  tab = open_chat("9:00 Ann\n9:01 Bob")
  expect text_of(tab, ".cutoff b") == "30 min" and tab.has_text(css(".lesson"), "too few")
  tab.type("Cutoff", "18")
  tab.click("Back to the sample")
  expect tab.is_disabled("Reset")
}

test "at every notch, a pause of the displayed length stays in a storm, and a second more ends it" {
  set_time_limit(120s)
  notches: List<(Int, Text)> = [(30, "30 s")]
    + [1, 2, 3, 5, 7, 10, 15, 20, 30, 45].map(n => (n * 60, "{n} min"))
    + [1, 2, 3, 4, 6, 8, 12].map(n => (n * 3600, "{n} h"))
    + [(86_400, "1 d")]
  var at = time.parse("2027-02-01T09:00:00Z") else panic("that's a moment")
  var text = "{at} Ann"
  for pause in notches.flat_map(((seconds, _)) => [seconds, seconds + 1]) {
    at += 1s * pause
    text.add("\n{at} Ann")
  }

  tab = open_chat(text)
  expect tab.attribute("Cutoff", "max") == "{notches.size - 1}"
  for notch, (_, label) in notches {
    tab.type("Cutoff", "{notch}")
    expect text_of(tab, ".cutoff b, .storm h2") == "{label} | Monologue, {2 * notch + 2} messages"
    expect tab.texts(css(".storm dd")).last() == label
  }
}

test "the keyboard can find out how many pauses a bar stands for" {
  tab = open_chat(small_chat)
  tab.focus(role(:img, "Up to 30 s: 1 pause"))
  wait(1s)  // The page scrolls to the chart, which would hide a tooltip.
  tab.press("right")
  wait(1s)
  expect tab.has_text(role(:tooltip), "Over 30 s, up to 1 min: 5 pauses")
}

test "with too little left to learn from, the chart says what Reset gives" {
  tab = open_chat("09:00 Ann\n09:01 Bob\n12:00 Builds\n12:01 Builds")
  tab.click("Mute Builds")
  expect text_of(tab, ".cutoff b") == "15 min"
  expect text_of(tab, ".lesson")
    == "These pauses are too few or too alike to learn from, so Reset gives a cutoff of 30 min."
  tab.click("Reset")
  expect text_of(tab, ".cutoff b") == "30 min"
}
