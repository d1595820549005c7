import test_tabs
import ../page_helpers { open_chat, small_chat, text_of }

test "each coworker's starts, ends, monologues and messages are counted" with test_tabs {
  tab = open_chat(small_chat)
  expect text_of(tab, ".rainmakers tbody tr") == "Ann 2 0 0 3 | Cy 1 1 1 3 | Bob 1 3 0 5"
}
