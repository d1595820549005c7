import test_tabs { css }
import ../page_helpers { open_at_half_an_hour, open_page, text_of }

with test_tabs

test "the report has the sample's figures, follows the cutoff, and can be copied" {
  tab = open_page()
  expect text_of(tab, ".totals")
    == "279 messages fell in 34 storms: 10 monologues, 12 duets and 12 pile-ons."
  expect tab.has_text(css(".item"), "Priya started 14 storms. Gail ended 12 storms,")
  expect tab.has_text(css(".item"), "Dev sent 9 messages into it on Tue 5 Jan.")

  tab.type("Cutoff", "18")
  tab.click("Copy")
  expect (tab.copied() else "").contains("\n279 messages fell in 2 storms:")
}

test "a pile-on and a monologue are unsettled weather, and a storm can take no time at all" {
  tab = open_at_half_an_hour("09:00 Ann\n09:00 Bob\n09:00 Cy\n12:00 Ann")
  expect text_of(tab, ".bulletin h2") == "Unsettled, with a chance of everyone"
  expect tab.has_text(
    css(".item"),
    "Storm Ann made landfall on Day 1, with 3 messages in no time at all.",
  )
}
