import test_tabs { css, wait }
import ../page_helpers { click_canvas, open_at_half_an_hour, open_page, storms_in, text_of }

with test_tabs

test "a cloud on the calendar can be picked and played" {
  tab = open_page()
  tab.click("Calendar")
  wait(1600ms)

  // This is Tuesday's column, at noon on a day that runs from 08:00 to 20:00.
  box = tab.bounding_box(css("canvas"))
  (x, y) = (42.0 + (box.width - 50.0) * 1.5 / 7.0, 92.0 + (box.height - 286.0) / 3.0)
  expect tab.color_at(css("canvas"), x, y - 8.0).g > tab.color_at(css("canvas"), x, y - 40.0).g + 40
  click_canvas(tab, x, y)
  expect text_of(tab, ".storm h2") == "Pile-on, 24 messages"

  click_canvas(tab, 10.0, y)
  tab.click("Play")
  expect text_of(tab, ".ticker") == "Tue 5 Jan, 11:55 · Marcus"
}

test "the calendar pauses the replay, and turns a week at a time" {
  tab = open_page()
  tab.click("Calendar")
  expect tab.is_visible("Play") and tab.is_disabled("Earlier week")
  expect text_of(tab, ".weeks span") == "Mon 4 Jan to Sun 10 Jan 2027"
  tab.click("Later week")
  expect text_of(tab, ".weeks span") == "Mon 11 Jan to Sun 17 Jan 2027"
  expect tab.is_disabled("Later week") and tab.has_text(css(".storm"), "Mon 11 Jan, 09:05")
}

test "the calendar puts a storm in the week where it began, and skips empty weeks" {
  tab = open_at_half_an_hour("2027-01-10 23:55 Ann\n2027-01-11 00:05 Bob\n2027-02-01 09:00 Cy")
  expect storms_in(tab) == [
    "Watch storm 1 Sun 10 Jan, 23:55 Duet Ann Bob 2 10 min",
    "Watch storm 2 Mon 1 Feb, 09:00 Monologue Cy Cy 1 0 s",
  ]
  tab.click("Calendar")
  expect text_of(tab, ".weeks span") == "Mon 4 Jan to Sun 10 Jan 2027"
  tab.click("Later week")
  expect text_of(tab, ".weeks span") == "Mon 1 Feb to Sun 7 Feb 2027"
  expect text_of(tab, ".storm h2, .storm b") == "Monologue, 1 message | Cy | Cy"
}

test "the clouds regroup by kind, and the biggest of each kind comes first" {
  tab = open_page()
  tab.click("By kind")
  expect tab.name_of(css("canvas")) == "Clouds in groups: 10 monologues, 12 duets and 12 pile-ons"

  width = tab.bounding_box(css("canvas")).width
  click_canvas(tab, 50.0, 115.0)
  expect text_of(tab, ".storm h2") == "Monologue, 9 messages"
  click_canvas(tab, width * 0.29 + 50.0, 105.0)
  expect text_of(tab, ".storm h2") == "Duet, 14 messages"
  click_canvas(tab, width * 0.59 + 80.0, 85.0)
  expect text_of(tab, ".storm h2") == "Pile-on, 34 messages"
}
