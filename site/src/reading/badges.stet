// A work chat may show a status emoji after a name, as a picture or as a code such as :palm_tree:,
// and APP after a bot's.
import unicode
import ./marks { blanks }

// Each pair is the first and last code of some characters that pictures are made of.
const picture_ranges: List<Int> = ["Emoji", "Emoji_Component", "Variation_Selector"].flat_map(
  property => unicode.property_ranges(property) else panic("that's a property")
)

// If the text begins with any badges, returns what follows them.
pub fn after_badges(text: Str) -> Str? {
  var rest = text.trim_start()
  size = rest.size
  while is_badge(rest.cut_in(blanks).0) { rest = (rest.cut_in(blanks).1 else "").trim_start() }
  if rest.size < size { rest.trim_prefix("- ") } else { none }
}

// Each badge takes the space before it, and leaves any comma after it. A code may end a word.
pub fn without_badges(text: Str) -> Text {
  var plain = ""
  for i, part in text.split(' ').list() {
    word = part.trim_suffix(",")
    if not is_badge(word) {
      if i > 0 { plain.add(" ") }
      plain.add(if word.count(":") > 1 and word.ends_with(":") { word.cut(':').0 } else { word })
    }

    plain.add(part[word.size..])
  }

  plain
}

fn is_badge(word: Str) -> Bool {
  rest = unicode.trim_where(word, is_part_of_picture)
  is_code = rest.size > 2 and rest.starts_with(":") and rest.ends_with(":")
  is_keycap = rest.size == 1 and word.ends_with("\u{20e3}")
  not word.is_empty() and (rest is "" | "APP" or is_code or is_keycap)
}

// Unicode counts the digits too, for their keycaps.
fn is_part_of_picture(mark: Char) -> Bool {
  Int(mark) > 127 and picture_ranges.chunks(2).any(range => range[0] <= Int(mark) <= range[1])
}
