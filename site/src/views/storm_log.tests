import test_tabs { becomes_true, css }
import ../page_helpers { open_at_half_an_hour, open_chat, small_chat, storms_in, text_of }

with test_tabs

test "the log lists every storm, and any of them can be watched" {
  tab = open_chat(small_chat)
  expect storms_in(tab) == [
    "Watch storm 1 Mon 1 Feb, 09:00 Duet Ann Bob 3 3 min",
    "Watch storm 2 Mon 1 Feb, 10:00 Pile-on Bob Bob 4 2 min",
    "Watch storm 3 Mon 1 Feb, 12:00 Monologue Cy Cy 2 1 min",
    "Watch storm 4 Mon 1 Feb, 15:00 Duet Ann Bob 2 1 min",
  ]
  tab.click("By kind")
  tab.click("Watch storm 3")
  expect text_of(tab, ".ticker") == "Mon 1 Feb, 12:00 · Cy" and tab.is_visible("Pause")
  expect tab.bounding_box(css("canvas")).y >= 0.0
}

test "a search of one chat's log doesn't hide the next chat's storms" {
  tab = open_chat(small_chat)
  tab.type(css(".log input[type=search]"), "Cy")
  expect becomes_true(1s, () => tab.count(css(".log tbody tr")) == 1)
  tab.click("Back to the sample")
  expect tab.count(css(".log tbody tr")) == 10
}

test "a search for someone who's then muted shows no storms until it's cleared" {
  tab = open_at_half_an_hour("09:00 Ann\n09:01 Bob\n12:00 Builds")
  search = css(".log input[type=search]")
  tab.type(search, "Builds")
  expect becomes_true(1s, () => storms_in(tab).size == 1)
  expect storms_in(tab) == ["Watch storm 2 Day 1, 12:00 Monologue Builds Builds 1 0 s"]
  tab.click("Mute Builds")
  expect storms_in(tab) == []
  tab.type(search, "")
  expect becomes_true(1s, () => storms_in(tab).size == 1)
  expect storms_in(tab) == ["Watch storm 1 Day 1, 09:00 Duet Ann Bob 2 1 min"]
}
