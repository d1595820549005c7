type Ending = nothing | line_feed | carriage_return | both

data Written { lines: List<u8>, ending: Ending }

test "opened files keep their lines, in the order given" (first: Written, more: List<Written>) {
  var files = List<Opened>(), all_lines = List<Text>()
  for written in [first] + more {
    lines = written.lines.map(number => "line {number}")
    ending = if lines.is_empty() { "" } else { ["", "\n", "\r", "\r\n"][Int(written.ending)] }
    files.push(Opened { name: "chat.txt", text: lines.join("\n") + ending })
    all_lines.extend(lines)
  }

  var draft = Draft()
  draft.set_text("mine")
  expect draft.open(files) == []
  text = draft.current.text.replace("\r\n", "\n").replace("\r", "\n")
  expect text.lines().map(line => copy line) == all_lines
}

test "opening the same file twice doesn't withdraw the offer of what it replaced" {
  var draft = Draft()
  draft.set_text("mine")
  for _ in 0..2 {
    expect draft.open([Opened { name: "chat.txt", text: "9:00 Ann" }]) == []
  }

  draft.undo()
  expect draft.current.text == "mine"
}
