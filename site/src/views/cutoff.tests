import test_tabs { css, role }
import ../page_helpers { open_chat, small_chat, text_of }

with test_tabs

test "the learned cutoff is shown, with the pauses that it came from" {
  tab = open_chat(small_chat)
  expect text_of(tab, ".cutoff b") == "10 min" and tab.is_disabled("Reset")
  expect tab.has_text(css(".lesson"), "1 min within a conversation and 1 h 58 min between two")
  expect tab.is_visible(role(:img, "Over 30 s, up to 1 min: 5 pauses"))
  expect tab.name_of(css(".bars .edge")) == "Over 7 min, up to 10 min: 0 pauses"
  expect tab.count(css(".bars .lull")) == 13
}

test "another cutoff divides the storms again, and keeps the replay on its message" {
  tab = open_chat(small_chat)
  tab.type("Message", "5")
  tab.type("Cutoff", "11")
  expect text_of(tab, ".cutoff b, .storm h2") == "1 h | Pile-on, 7 messages"
  expect text_of(tab, ".storm dd") == "Ann | Bob | Mon 1 Feb, 09:00 | 1 h 2 min | 3 | 57 min"
  tab.type("Cutoff", "0")
  expect text_of(tab, ".cutoff b, .storm h2") == "30 s | Duet, 2 messages"
  tab.click("Reset")
  expect text_of(tab, ".cutoff b, .storm h2") == "10 min | Pile-on, 4 messages"
  expect text_of(tab, ".ticker") == "Mon 1 Feb, 10:00 · Ann"
}

test "a chat with nothing to learn from says so, and its cutoff isn't kept for the next" {
  tab = open_chat("9:00 Ann\n9:01 Bob")
  expect text_of(tab, ".cutoff b") == "30 min" and tab.has_text(css(".lesson"), "too few")
  tab.type("Cutoff", "18")
  tab.click("Back to the sample")
  expect tab.is_disabled("Reset")
}
