// The text that's in the dialog for pasting, and what becomes of it when files are opened.
import ./reading/dates { DateOrder }

// The order of day and month is none until one is chosen.
pub data Version { text: Text = "", order: DateOrder? = none }

pub type Draft {
  pub readonly current: Version = Version {},
  // What a file replaced, for as long as Undo is on offer.
  pub readonly replaced: Version? = none,
}

// The text is none if the file isn't text.
pub data Opened { name: Text, text: Text? }

pub fn Draft.new() -> Draft { Draft {} }

pub fn Draft.set_text(edit self, text: Str) {
  claim @current.text == text
  claim @replaced == if text == old @current.text { old @replaced } else { none }

  @current.text = text
}

pub fn Draft.choose_order(edit self, order: DateOrder?) {
  claim @current == Version { text: old @current.text, order } and @replaced == old @replaced

  @current.order = order
}

// Returns the names of the files that aren't text.
pub fn Draft.open(edit self, files: [Opened]) -> List<Text> {
  // No file is lost silently: either they're all in the text, or the reason is named.
  claim result == files.filter(file => file.text is none).map(file => file.name)
  claim if not result.is_empty() { identical(self, old self) }
  claim if result.is_empty() {
    every file in files { file.text is some(text) and @current.text.contains(text) }
  }

  // No text or order is replaced without being offered back.
  claim if @current.text != old @current.text {
    @replaced == if old @current.text.is_empty() { none } else { old @current }
  }

  for file in files {
    if file.text is some(text) { @current = Version { text } }
  }

  files.filter(file => file.text is none).map(file => file.name)
}
