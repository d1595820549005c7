// The text that's in the dialog for pasting, and what becomes of it when files are opened.
import time { Date }
import ./reading/dates { DateOrder }

// The order of day and month, and the day of the copy, are none until they're chosen.
pub data Version { text: Text = "", order: DateOrder? = none, copied_on: Date? = none }

pub type Draft {
  pub readonly current: Version = Version {},
  // What a file replaced, for as long as Undo is on offer.
  pub readonly replaced: Version? = none,
}

// The text is none if the file isn't text.
pub data Opened { name: Text, text: Text? }

pub fn Draft.new() -> Draft { Draft {} }

pub fn Draft.set_text(edit self, text: Str) {
  claim @current.text == text
  claim @current.order == if text.is_empty() { none } else { old @current.order }
  claim @current.copied_on == if text.is_empty() { none } else { old @current.copied_on }
  claim @replaced == if text == old @current.text { old @replaced } else { none }

  if text != @current.text { @replaced = none }
  if text.is_empty() { @current = Version {} }
  @current.text = text
}

pub fn Draft.choose_order(edit self, order: DateOrder) {
  claim @current == Version { ..old @current, order } and @replaced == old @replaced

  @current.order = order
}

// None clears the choice.
pub fn Draft.choose_copied_on(edit self, copied_on: Date?) {
  claim @current == Version { ..old @current, copied_on } and @replaced == old @replaced

  @current.copied_on = copied_on
}

// Returns the names of the files that aren't text.
pub fn Draft.open(edit self, files: [Opened]) -> List<Text> {
  // No file is lost silently: either they're all in the text, or the reason is named.
  claim result == files.filter(file => file.text is none).map(file => file.name)
  claim if result.is_empty() {
    every file in files { file.text is some(text) and @current.text.contains(text) }
  }

  // A file's dates are guessed afresh.
  claim if result.is_empty() and not files.is_empty() {
    @current.order is none and @current.copied_on is none
  }

  // No text is replaced without being offered back, and a file that changes none keeps the offer.
  claim if result.is_empty() and not files.is_empty() {
    @replaced
      == if @current.text == old @current.text and old @replaced is not none {
        old @replaced
      } else if old @current.text.is_empty() {
        none
      } else {
        old @current
      }
  } else {
    identical(self, old self)
  }

  refused = files.filter(file => file.text is none).map(file => file.name)
  if files.is_empty() or not refused.is_empty() { return refused }
  text = joined(files.filter_map(file => file.text))
  if text != @current.text or @replaced is none {
    @replaced = if @current.text.is_empty() { none } else { @current }
  }

  @current = Version { text }
  []
}

// Each text begins on a new line.
fn joined(texts: [Text]) -> Text {
  claim every text in texts { result.contains(text) }

  var whole = "", is_mid_line = false
  for text in texts {
    if is_mid_line { whole.add("\n") }
    whole.add(text)
    is_mid_line = not text.is_empty() and not text.ends_with("\n")
  }

  whole
}

pub fn Draft.undo(edit self) {
  claim @current == (old @replaced else old @current) and @replaced is none

  if @replaced.take() is some(version) { @current = version }
}
