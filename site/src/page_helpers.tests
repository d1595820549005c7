import test_tabs { BrowserTab, css, open_blank_tab }

// Opens the page with few frames a second, which makes waiting cheap.
pub fn open_page() -> BrowserTab {
  tab = open_blank_tab()
  tab.visit("/")
  tab.set_frame_rate(5)
  tab
}

pub fn text_of(tab: BrowserTab, selector: Str) -> Text { tab.texts(css(selector)).join(" | ") }

pub fn click_canvas(tab: BrowserTab, x: F64, y: F64) {
  tab.point_at(css("canvas"), x, y)
  tab.pointer_down()
  tab.pointer_up()
}
