// Decides whose names count. A paste has lines that only look like messages, such as "09:00 - Ann
// added Bob" and "How about 12:30". So a name has to be on a line that's laid out as most are.
import unicode
import ./bylines { byline_looks }
import ./lines { Line, Stamp, stamps_in }
import ./senders { Layout }

// Where most of the lines with text have their own date, one that has none is more of that text.
pub fn needs_own_date(lines: [Line]) -> Bool {
  claim if result {
    lines.any(line => line is :stamped(stamp) and stamp.date is not none)
  }

  // A chat that begins with a byline has its text below, so any other line is just being quoted.
  var voters = stamps_in(lines)
  if byline_looks(lines) is some(looks) and looks.has(voters[0].look) {
    voters.retain(stamp => looks.has(stamp.look))
  }

  voters.retain(stamp => stamp.has_text)
  voters.count(stamp => stamp.date is not none) * 2 > voters.size
}

// Returns each member's name key.
pub fn members_of(lines: [Line]) -> Set<Text> {
  var usual = stamps_in(lines)
  if byline_looks(lines) is some(looks) { usual.retain(stamp => looks.has(stamp.look)) }
  if is_export(usual) {
    usual.retain(stamp => stamp.layout == :time_name_and_text)
    dated = usual.count(stamp => stamp.date is not none)
    if dated * 2 > usual.size { usual.retain(stamp => stamp.date is not none) }
  } else {
    keep_commonest_place(edit usual)
  }

  Set.of(usual.map(stamp => unicode.name_key(stamp.name)))
}

// Where a name is, from its time.
type Place = before | above | after

table place_in(layout: Layout) -> Place {
  :name_then_time                        => :before
  :name_above_time                       => :above
  :time_then_name or :time_name_and_text => :after
}

// Places that tie are all kept.
fn keep_commonest_place(edit stamps: List<Stamp>) {
  counts = Place.all.map(place => stamps.count(stamp => place_in(stamp.layout) == place))
  most = counts.max()
  stamps.retain(stamp => counts[Int(place_in(stamp.layout))] == most)
}

// Whether most messages have their text on their line. Notices get no vote, since they may
// outnumber the messages.
fn is_export(stamps: [Stamp]) -> Bool {
  with_text = stamps.count(stamp => stamp.layout == :time_name_and_text)
  with_text > 0 and with_text * 2 > stamps.count(stamp => not could_be_notice(stamp))
}

// "Cy left" has the capitals of a sentence, which "Cy Lee", "cy lee" and "Cy van Dam" don't.
pub fn could_be_notice(stamp: Stamp) -> Bool {
  if stamp.layout != :time_then_name { return false }
  words = stamp.name.words().list()
  not is_lower(words[0]) and words.any(word => is_lower(word) and word.char_count() > "van".size)
}

fn is_lower(word: Str) -> Bool { unicode.is_lower(word.char_list()[0]) }
