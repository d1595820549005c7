// Tests the dialog and its files. How a paste is read is tested in ../reading/tests.
import test_tabs { BrowserTab, TabStorageArea, css, open_blank_tab, role, wait }
import ../page_helpers {
  field, left_out, open_chat, open_dialog, open_lines, open_page, paste_chat, replay_draft,
  small_chat, span_in, text_of, warnings,
}

with test_tabs

const ann = "3/2/27 09:00 Ann"
const ann_in_february = "Found 1 message from Ann, between Wed 3 Feb, 09:00 and Wed 3 Feb, 09:00."

// Opens the dialog on Ann's line, with the order that wouldn't be guessed, and with files to hand.
fn open_with_files() -> BrowserTab {
  tab = open_dialog(ann)
  tab.click("4 January")
  tab.add_file("bob.txt", "text/plain", "10:00 Bob".bytes)
  tab.add_file("cy.txt", "text/plain", "10:01 Cy".bytes)
  tab.add_file("chat.zip", "application/zip", [0x50, 0x4b, 0xff, 0xfe])
  tab.add_file("logo.png", "image/png", [0x89, 0x50, 0x4e, 0x47])
  tab.add_file("empty.zip", "application/zip", "PK\u{5}\u{6}\u{0}\u{0}".bytes)
  tab
}

// Making the weather.

test "a pasted chat is replayed in time order, with a tie as it was pasted" {
  tab = open_chat(small_chat)
  expect text_of(tab, ".storm h2") == "Duet, 3 messages"
  expect text_of(tab, ".storm dd") == "Ann | Bob | Mon 1 Feb, 09:00 | 3 min | 2 | 2 min"
  tab.click("Next storm")
  expect text_of(tab, ".storm dd") == "Bob | Bob | Mon 1 Feb, 10:00 | 2 min | 3 | 1 min"
  tab.type("Message", "5")
  expect text_of(tab, ".ticker") == "Mon 1 Feb, 10:00 · Ann"
}

test "a lone message can replace a long chat that's at its end, and the sample can come back" {
  tab = open_page()
  tab.type("Message", "279")
  tab.click(each("Replay", "Calendar", "By kind"))
  paste_chat(tab, "9:00 Solo")
  tab.click("Make the weather")
  expect text_of(tab, ".storm dd") == "Solo | Solo | Day 1, 09:00 | 0 s | 1 | none"
  tab.click("Back to the sample")
  expect text_of(tab, ".ticker") == "Mon 4 Jan, 09:02 · Priya"
}

// The lines that are left out.

test "text with no messages is explained and refused, and the draft survives Escape" {
  tab = open_dialog("hello")
  expect tab.is_disabled("Make the weather") and tab.has_text(css(".summary"), "No messages yet")
  tab.click("1 line will be left out")
  expect text_of(tab, "details li") == "Line 1 doesn't have a time and a sender: hello"
  tab.press("escape")
  tab.click("Paste your chat")
  expect tab.value(field) == "hello"
}

test "left-out lines that have a time come first, are counted apart, and alone are warnings" {
  tab = open_lines("9:00 Ann: hi|one|see you at 10:30|two|9:01 Bob: ok|9:02 Cy left|three")
  expect text_of(tab, "summary") == "2 lines with a time and 3 other lines will be left out"
  expect text_of(tab, "summary .warning") == "2 lines with a time"
  expect left_out(tab) == ["Line 3", "Line 6", "Line 2", "Line 4", "Line 7"]
  expect warnings(tab) == ["Line 3", "Line 6"]
  tab.type(field, "9:00 Ann\nhello")
  expect text_of(tab, "summary") == "1 line will be left out"
  expect tab.count(css("dialog .warning")) == 0
  tab.type(field, "9:00 Ann\nat 9:30")
  expect text_of(tab, "summary") == "1 line with a time will be left out"
}

test "hundreds of lines of text don't bury one that has a time" {
  listed = left_out(open_lines("9:00 Ann|{"hello|".repeat(300)}at 9:30"))
  expect listed[..2] == ["Line 302", "Line 2"] and listed[51..] == ["…and 250"]
}

// The order of day and month.

test "a wrong guess at the order of dates can be put right" {
  tab = open_dialog("3/2/27 09:00 Ann\n3/2/27 09:05 Bob")
  expect text_of(tab, ".summary")
    == "Found 2 messages from Ann and Bob, between Tue 2 Mar, 09:00 and Tue 2 Mar, 09:05."
  tab.click("4 January")
  tab.click("Make the weather")
  expect text_of(tab, ".ticker") == "Wed 3 Feb, 09:00 · Ann"
}

test "a chosen order of day and month outlasts a paste, but not emptying the text" {
  both = "Found 2 messages from Ann and Bob, between <day>, 09:00 and <day>, 09:05."
  tab = open_with_files()
  tab.paste(field, "\n3/2/27 09:05 Bob")
  expect text_of(tab, ".summary") == both.replace("<day>", "Wed 3 Feb")
  tab.type(field, "")
  tab.paste(field, "{ann}\n3/2/27 09:05 Bob")
  expect text_of(tab, ".summary") == both.replace("<day>", "Tue 2 Mar")
}

// "Copied on".

test "Today is the device's date, in its own zone" {
  // A test's clock begins at 09:00 UTC on Monday 1 March 2027.
  (zone, today) = each(("UTC", "Mon 1 Mar"), ("Pacific/Honolulu", "Sun 28 Feb"))
  tab = open_blank_tab()
  tab.set_time_zone(zone)
  tab.visit("/")
  paste_chat(tab, "Today\n9:00 Ann")
  expect span_in(tab) == "{today}, 09:00 and {today}, 09:00."
}

test "a dialog that's left open overnight takes the new day for the next paste" {
  tab = open_lines("Today|9:00 Ann")
  tab.hide()
  wait(24h)
  tab.show()
  tab.paste(field, "\n9:05 Bob")
  expect tab.value("Copied on") == "2027-03-02"
}

test "Copied on is kept while it's hidden, and goes back to today if it or the text is cleared" {
  tab = open_lines("Today|09:00 Ann")
  tab.type("Copied on", "2027-01-20")
  tab.type(field, "2027-01-04 09:00 Ann")
  expect not tab.is_visible("Copied on")
  tab.press("escape")
  tab.click("Paste your chat")
  tab.type(field, "Today\n09:00 Ann")
  expect tab.value("Copied on") == "2027-01-20"
  tab.type(each("Copied on", field), "")
  tab.type(field, "Today\n09:00 Ann")
  expect tab.value("Copied on") == "2027-03-01"
  expect span_in(tab) == "Mon 1 Mar, 09:00 and Mon 1 Mar, 09:00."
}

test "Copied on outlasts a paste but not a file, and Undo brings it back" {
  tab = open_lines("Today|09:00 Ann")
  tab.add_file("cy.txt", "text/plain", "Today\n10:00 Cy".bytes)
  expect tab.is_visible("Copied on") and tab.value("Copied on") == "2027-03-01"
  tab.type("Copied on", "2027-01-20")
  tab.paste(field, "\n09:05 Bob")
  expect span_in(tab) == "Wed 20 Jan, 09:00 and Wed 20 Jan, 09:05."
  tab.drop_files(field, ["cy.txt"])
  expect span_in(tab) == "Mon 1 Mar, 10:00 and Mon 1 Mar, 10:00."
  expect tab.value("Copied on") == "2027-03-01"
  tab.click("Undo")
  expect tab.value("Copied on") == "2027-01-20"
  expect replay_draft(tab) == ["Wed 20 Jan, 09:00 · Ann", "Wed 20 Jan, 09:05 · Bob"]
}

// Files, and Undo.

test "a text file can be dropped in, and another kind leaves the draft alone" {
  tab = open_page()
  tab.add_file("chat.txt", "text/plain", "9:00 Ann".bytes)
  tab.add_file("chat.zip", "application/zip", [0x50, 0x4b, 0xff, 0xfe])
  tab.click("Paste your chat")
  tab.drop_files(field, ["chat.txt"])
  tab.drop_files(field, ["chat.zip"])
  expect tab.has_text(role(:alert), "chat.zip isn't a text file")
  expect tab.value(field) == "9:00 Ann"
}

test "files that are dropped together are joined, and Undo brings back the text and its order" {
  tab = open_with_files()
  tab.drop_files(field, ["bob.txt", "cy.txt"])
  expect tab.value(field) == "10:00 Bob\n10:01 Cy"
  expect text_of(tab, ".summary")
    == "Found 2 messages from Bob and Cy, between Day 1, 10:00 and Day 1, 10:01."
  tab.click("Undo")
  expect tab.value(field) == ann and text_of(tab, ".summary") == ann_in_february
  expect not tab.is_visible("Undo") and tab.is_focused(field)
}

test "files that aren't text are named, and nothing that was dropped with them is opened" {
  tab = open_with_files()
  tab.drop_files(field, ["bob.txt", "chat.zip"])
  expect tab.has_text(role(:alert), "chat.zip isn't a text file")
  tab.drop_files(field, ["logo.png", "chat.zip", "bob.txt", "empty.zip"])
  expect tab.has_text(role(:alert), "logo.png, chat.zip, empty.zip aren't text files")
  expect tab.value(field) == ann and text_of(tab, ".summary") == ann_in_february
  expect not tab.is_visible("Undo")
  tab.drop_files(field, ["bob.txt"])
  expect not tab.is_visible(role(:alert))
}

test "Undo is offered for a chosen file too, until the text next changes" {
  tab = open_with_files()
  tab.type(css("input[type=file]"), "bob.txt")
  expect tab.value(field) == "10:00 Bob"
  tab.press("escape")
  tab.click("Paste your chat")
  tab.drop_files(field, ["chat.zip"])
  expect tab.is_visible("Undo")
  tab.type(field, "")
  expect not tab.is_visible("Undo")
  tab.drop_files(field, ["cy.txt"])
  expect tab.value(field) == "10:01 Cy" and not tab.is_visible("Undo")
}

// What the dialog leaves behind, and how it fits.

test "a chat leaves no trace outside the page, and is gone after a reload" {
  tab = open_chat(small_chat)
  tab.type("Cutoff", "11")
  tab.type(css(".log input[type=search]"), "Cy")
  tab.click("Paste your chat")
  expect tab.value(field) == small_chat
  tab.hide()
  tab.show()
  for area in TabStorageArea.all { expect tab.stored_keys(area) == [] }
  expect tab.address() == "/" and tab.title() == "Group Chat Weather Report"
  expect tab.copied() is none and tab.downloads().is_empty()

  tab.reload()
  expect text_of(tab, ".ticker") == "Mon 4 Jan, 09:02 · Priya"
  tab.click("Paste your chat")
  expect tab.value(field) == ""
}

test "on a phone, the dialog fits across, with its warning and its main button in sight" {
  tab = open_lines("Ann — 1/4/2027 9:02 AM|{"a long line ".repeat(9)}at 9:30|Bob — 9:03 AM|hi")
  tab.resize(360, 640)
  expect tab.has_text(css("dialog"), "A straight copy from your work chat works")
  warning = tab.bounding_box(css("summary .warning"))
  expect warning.y + warning.height < tab.bounding_box(css("dialog footer")).y
  expect left_out(tab) == ["Line 2", "Line 4"] and tab.is_visible("Copied on")
  expect not tab.overflows_horizontally(css("dialog"))
  tab.focus(field)
  button = tab.bounding_box("Make the weather")
  expect button.y + button.height < 640.0
}
