// Makes pasted text plain, so that the readers meet just one kind of line end, space, dash and
// colon.
import unicode

// Chat apps export invisible marks, narrow spaces, long dashes and wide colons.
pub fn plain_text(line: Str) -> Text {
  var plain = ""
  for letter in line.chars {
    match letter {
      '\t' | ' '..='~' => plain.push_char(letter)
      '–' | '—' => plain.push('-')
      '：' => plain.push(':')
      _ if letter.is_space() => plain.push(' ')
      _ if unicode.is_default_ignorable(letter) and not shapes_end_of(plain, letter) => continue
      else => plain.push_char(letter)
    }
  }

  plain
}

// A joiner, a selector or a tag changes the look of the emoji or the script that it follows.
fn shapes_end_of(text: Str, mark: Char) -> Bool {
  text.bytes.last() is some(128..=255)
    and mark is '\u{200c}' | '\u{200d}' | '\u{fe00}'..='\u{fe0f}' | '\u{e0020}'..='\u{e01ef}'
}

// A spreadsheet or an editor on a Mac may end its lines in ways that `lines` doesn't know.
pub fn with_plain_line_ends(pasted: Str) -> Text {
  pasted
    .replace("\r\n", "\n")
    .replace("\r", "\n")
    .replace("\u{2028}", "\n")
    .replace("\u{2029}", "\n")
}
