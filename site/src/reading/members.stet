// Decides whose names count. A paste has lines that only look like messages, such as "09:00 - Ann
// added Bob" and "How about 12:30". So a name has to be on a line that's laid out as most are.
import unicode
import ./bylines { byline_looks }
import ./commonest { commonest }
import ./lines { Line, Stamp, stamps_in }

// Where most of the lines with text have their own date, one that has none is more of that text.
pub fn needs_own_date(lines: [Line]) -> Bool {
  claim if result {
    lines.any(line => line is :stamped(stamp) and stamp.date is not none)
  }

  // A chat that begins with a byline has its text below, so any other line is just being quoted.
  var voters = stamps_in(lines)
  if byline_looks(lines) is some(looks) and looks.has(voters[0].look) {
    voters.retain(stamp => looks.has(stamp.look))
  }

  voters.retain(stamp => stamp.has_text)
  voters.count(stamp => stamp.date is not none) * 2 > voters.size
}

// Returns each member's name key.
pub fn members_of(lines: [Line]) -> Set<Text> {
  var usual = stamps_in(lines)
  if byline_looks(lines) is some(looks) { usual.retain(stamp => looks.has(stamp.look)) }
  if most_have_place_for_text(usual) {
    usual.retain(stamp => stamp.has_place_for_text)
    dated = usual.count(stamp => stamp.date is not none)
    if dated * 2 > usual.size { usual.retain(stamp => stamp.date is not none) }
  } else {
    layouts = commonest(usual.map(stamp => stamp.look.layout))
    usual.retain(stamp => layouts.has(stamp.look.layout))
  }

  Set.of(usual.map(stamp => unicode.name_key(stamp.name)))
}

// Notices get no vote, since they may outnumber the messages.
fn most_have_place_for_text(stamps: [Stamp]) -> Bool {
  with_text = stamps.count(stamp => stamp.has_place_for_text)
  with_text > 0 and with_text * 2 > stamps.count(stamp => not could_be_notice(stamp))
}

// "Cy left" has the capitals of a sentence, which "Cy Lee", "cy lee" and "Cy van Dam" don't.
pub fn could_be_notice(stamp: Stamp) -> Bool {
  if stamp.look.layout != :time_then_name or stamp.has_place_for_text { return false }
  words = stamp.name.words().list()
  not is_lower(words[0]) and words.any(word => is_lower(word) and word.char_count() > "van".size)
}

fn is_lower(word: Str) -> Bool { unicode.is_lower(word.char_list()[0]) }
