import test_tabs { css }
import ../page_helpers { open_page, text_of }

with test_tabs

test "the report has the sample's figures, follows the cutoff, and can be copied" {
  tab = open_page()
  expect text_of(tab, ".totals")
    == "279 messages fell in 34 storms: 10 monologues, 12 duets and 12 pile-ons."
  expect tab.has_text(css(".item"), "Priya started 14 storms. Gail ended 12 storms,")
  expect tab.has_text(css(".item"), "Dev sent 9 messages into it on Tue 5 Jan.")

  tab.type("Cutoff", "18")
  tab.click("Copy")
  expect (tab.copied() else "").contains("\n279 messages fell in 2 storms:")
}
