// Decides whose names count. A paste has lines that only look like messages, such as "09:00 - Ann
// added Bob" and "How about 12:30". So a name has to be on a line that's laid out as most are.
import unicode
import ./bylines { Paste }
import ./commonest { commonest }
import ./lines { Line, Stamp, stamps_in }

pub data Members { name_keys: Set<Text>, need_own_date: Bool }

pub fn Members.new(paste: Paste) -> Members {
  if not needs_own_date(paste) {
    return Members { name_keys: usual_names(paste), need_own_date: false }
  }

  // The undated lines are text, so they have no say in the members, or even in the bylines.
  dated = Paste(paste.lines.filter(line => not line.is_undated()))
  Members { name_keys: usual_names(dated), need_own_date: true }
}

pub fn Members.has(self, name: Str) -> Bool { @name_keys.has(unicode.name_key(name)) }

// Whether the line is a message's text for want of its own date, whoever it names.
pub fn Members.lacks_date(self, line: Line) -> Bool { @need_own_date and line.is_undated() }

pub fn Members.could_have_sent(self, line: Line) -> Bool {
  line is :stamped(stamp) and @has(stamp.name) and not @lacks_date(line)
}

// Where most of the lines with text have their own date, one that has none is more of that text.
pub fn needs_own_date(paste: Paste) -> Bool {
  claim if result {
    paste.lines.any(line => line is :stamped(stamp) and stamp.date is not none)
  }

  // A chat that begins with a byline has its text below, so any other line is just being quoted.
  var voters = stamps_in(paste.lines)
  if paste.byline_looks is some(looks) and looks.has(voters[0].look) {
    voters.retain(stamp => looks.has(stamp.look))
  }

  voters.retain(stamp => stamp.has_text)
  voters.count(stamp => stamp.date is not none) * 2 > voters.size
}

// Returns the key of each name that's on a line that's laid out as most are.
fn usual_names(paste: Paste) -> Set<Text> {
  var usual = stamps_in(paste.lines)
  if paste.byline_looks is some(looks) { usual.retain(stamp => looks.has(stamp.look)) }
  if most_have_place_for_text(usual) {
    usual.retain(stamp => stamp.has_place_for_text)
    dated = usual.count(stamp => stamp.date is not none)
    if dated * 2 > usual.size { usual.retain(stamp => stamp.date is not none) }
  } else {
    layouts = commonest(usual.map(stamp => stamp.look.layout))
    usual.retain(stamp => layouts.has(stamp.look.layout))
  }

  Set.of(usual.map(stamp => unicode.name_key(stamp.name)))
}

// Notices get no vote, since they may outnumber the messages.
fn most_have_place_for_text(stamps: [Stamp]) -> Bool {
  with_text = stamps.count(stamp => stamp.has_place_for_text)
  with_text > 0 and with_text * 2 > stamps.count(stamp => not could_be_notice(stamp))
}

// "Cy left" has the capitals of a sentence, which "Cy Lee", "cy lee" and "Cy van Dam" don't.
pub fn could_be_notice(stamp: Stamp) -> Bool {
  if stamp.look.layout != :time_then_name or stamp.has_place_for_text { return false }
  words = stamp.name.words().list()
  not is_lower(words[0]) and words.any(word => is_lower(word) and word.char_count() > "van".size)
}

fn is_lower(word: Str) -> Bool { unicode.is_lower(word.char_list()[0]) }
