import test_tabs { BrowserTab, TestColor, css, wait }
import ../page_helpers { open_page }

with test_tabs

// The sample's seven desks are 104 pixels apart, and centered on the canvas.
const desks: List<Text> = ["Priya", "Marcus", "Jo", "Tomás", "Wen", "Dev", "Gail"]

// Whose desks have a color that passes the test, at this distance from the middle of the floor.
fn desks_where(tab: BrowserTab, right: F64, up: F64, passes: fn(TestColor) -> Bool) -> List<Text> {
  box = tab.bounding_box(css("canvas"))
  var names = List<Text>()
  for seat, name in desks {
    x = box.width / 2.0 + F64(seat - 3) * 104.0 + right
    if passes(tab.color_at(css("canvas"), x, box.height - 34.0 - up)) { names.push(name) }
  }

  names
}

fn struck_rods(tab: BrowserTab) -> List<Text> {
  desks_where(tab, 0.0, 142.0, color => min(color.r, min(color.g, color.b)) > 245)
}

fn lit_rooms(tab: BrowserTab) -> List<Text> {
  desks_where(tab, -42.0, 60.0, color => color.r > 200)
}

const started = TestColor { r: 255, g: 210, b: 94, a: 255 }
const ended = TestColor { r: 127, g: 227, b: 255, a: 255 }

fn signs(tab: BrowserTab, sign: TestColor) -> List<Text> {
  desks_where(tab, -42.0, 101.0, color => color == sign)
}

fn show_message(tab: BrowserTab, number: Int) {
  tab.type("Message", "{number}")
  wait(600ms)
}

test "lightning joins a speaker to the one before, and only speakers' rooms are lit" {
  tab = open_page()
  show_message(tab, 4)
  expect struck_rods(tab) == ["Priya", "Jo"]
  expect lit_rooms(tab) == ["Priya", "Marcus", "Jo"]
}

test "no lightning carries over from one storm to the next" {
  tab = open_page()
  show_message(tab, 17)
  expect struck_rods(tab) == ["Dev"] and lit_rooms(tab) == ["Dev"]
}

test "signs mark who started a storm, and at its end who ended it" {
  tab = open_page()
  show_message(tab, 14)
  expect signs(tab, started) == ["Priya"] and signs(tab, ended).is_empty()
  show_message(tab, 16)
  expect signs(tab, started) == ["Priya"] and signs(tab, ended) == ["Gail"]
}

test "the arrow keys move between storms, and a chart's office shows how each one ended" {
  tab = open_page()
  tab.click("Calendar")
  for key in ["left", "right", "right", "right", "left"] { tab.press_in(css("canvas"), key) }
  wait(400ms)
  expect lit_rooms(tab) == ["Marcus", "Jo"]
  expect signs(tab, started) == ["Marcus"] and signs(tab, ended) == ["Jo"]
}

test "a picture that has come to rest is painted again as soon as something changes" {
  set_time_limit(120s)
  tab = open_page()
  show_message(tab, 4)
  wait(4500ms)
  tab.type("Message", "17")
  wait(200ms)
  expect lit_rooms(tab) == ["Dev"]
}

test "a picture that has come to rest loses the desk of someone who's muted" {
  set_time_limit(120s)
  tab = open_page()
  tab.click("Pause")
  wait(4500ms)
  expect lit_rooms(tab) == ["Priya"]

  // With two desks fewer, Priya's is where Marcus's was.
  tab.click("Mute Dev")
  tab.click("Mute Gail")
  wait(200ms)
  expect lit_rooms(tab) == ["Marcus"]
}
