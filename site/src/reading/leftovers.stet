// Part of a date or a time may be left over once the rest has been read, and mustn't be taken for
// the sender or join their name.
import ./clock { begins_with_zone }
import ./cuts { Timed }
import ./dates { day_number, is_likely_year, take_last_date, year_at_start }
import ./marks { date_ends, marks_round_zone, tab_or_bar, word_breaks }
import ./stray_dates { has_date_in }

const capitals = ascii_set_where(byte => byte is 'A'..='Z')

pub fn has_leftovers(line: Timed, name: Str) -> Bool {
  has_leftover_zone(line) or has_leftover_date(line, name)
}

fn has_leftover_zone(line: Timed) -> Bool {
  begins_with_zone(line.after) or not line.time.has_zone_name and has_zone_before_cell(line.after)
}

// What can be left over is whatever the line's date lacks.
fn has_leftover_date(line: Timed, name: Str) -> Bool {
  match line.date {
    none => has_date_in(name) or begins_with_date(line.after)
    some(:yearless(..) | :short(..)) =>
      begins_with_year(line.after) or ends_with_date_part(line.before, line.date_text)
    else => false
  }
}

// As in "9:02 IST | Ann". A comma there already leaves it unclear where the name begins.
fn has_zone_before_cell(after: Str) -> Bool {
  (cell, some(_)) = after.cut_in(tab_or_bar) else return false
  not cell.starts_with("]") and could_be_zone(cell.trim())
}

// Such as IST, America/New_York or +03.
fn could_be_zone(text: Str) -> Bool {
  word = text.trim_chars(marks_round_zone)
  if word.get(0) is some('+' | '-') { return word.size == 3 and word.to_int() is not none }
  is_short = word == "Z" or 2 <= word.size <= 5 and word.trim_chars(capitals).is_empty()
  is_place = word.has('/')
    and not word.has(' ')
    and word.split('/').list().all(part => { part.get(0) is some('A'..='Z') })

  is_short or is_place
}

// Finds a date that was too short to read, as in "Ann (9:02, 4/1): hello".
fn begins_with_date(after: Str) -> Bool {
  cell = after.trim_prefix(", ").cut_in(date_ends).0
  var rest = cell
  take_last_date(edit rest) is not none and rest.is_blank() and has_date_in(cell)
}

// As in "9:02 4 Jan 27 Ann", or "Jan 4 9:02 IST 2027 Ann".
fn begins_with_year(after: Str) -> Bool {
  (word, rest) = after.trim_start().cut(' ')
  year_at_start(after) is not none
    or could_be_zone(word) and rest is some(more) and year_at_start(" {more}") is not none
}

// As in "Ann 2027 Jan 4 9:02", or "Ann 4 Jan 27 9:02", whose date was read as 27 January.
fn ends_with_date_part(before: Str, date_text: Str) -> Bool {
  lead = before.strip_suffix(" ") else return false
  if is_likely_year(last_word(lead.trim_suffix(","))) { return true }
  [month, number, ..] = date_text.words().list() else return false
  could_be_year = not month[0].is_digit() and number.trim_suffix(",").size == 2
  day = last_word(lead.trim_suffix(" of").trim_suffix("."))
  could_be_year and day_number(day) is some(1..=31)
}

fn last_word(text: Str) -> Str { text.split_in(word_breaks).last() else "" }
