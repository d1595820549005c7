// Learns the habits of a whole paste, by which a line's sender is found.
import ./cuts { Cut, Timed, Weekday, ends_with_bracket }
import ./senders { Sender, empty_cells_in, find_sender, has_bar_after_name, without_cells }

// "Wei Sun 3 Jan 2027 9:02" may be from Wei, and "9:02 Ann | HR" from Ann. That depends on how the
// rest of the paste is written. So does whether an empty cell after the time is a missing sender,
// or a spare one that no line fills.
pub data Habits { has_weekdays: Bool, bar_ends_name: Bool, spare_cells: Int }

// The lines at the quoted indexes have no say.
pub fn Habits.new(cuts: [Cut], quoted: Set<Int>) -> Habits {
  var times = 0, dates = 0, dates_with_weekday = 0, bar_ends_name = true
  var weekdays = List<Weekday>(), empty_cells = List<Int>()
  for i, cut in cuts {
    :timed(line) = cut else continue
    if quoted.has(i) { continue }
    times += 1
    if line.date is not none | some(:days_ago(_)) { dates += 1 }
    if line.date is not none and line.weekday is not none { dates_with_weekday += 1 }
    if line.weekday is some(weekday) { weekdays.push(weekday) }
    bar_ends_name = bar_ends_name and has_bar_after_name(line.after)
    if empty_cells_in(line.after) is some(count) { empty_cells.push(count) }
  }

  // A surname stays the same from day to day.
  changes = Set.of(weekdays).size > Set.of(weekdays.map(weekday => weekday.lead)).size
  has_weekdays = 0 < dates == dates_with_weekday or changes and weekdays.size * 2 > times
  Habits { has_weekdays, bar_ends_name, spare_cells: empty_cells.min() else 0 }
}

// Beside a recent date, as in "Ann - Mon, Jan 4", a weekday that's set off isn't a surname.
pub fn Habits.has_weekday(self, line: Timed) -> Bool {
  weekday = line.weekday else return false
  is_set_off = weekday.lead.ends_with("- ") or weekday.lead.ends_with("  ")
  @has_weekdays or is_set_off and line.date is some(:yearless(..) | :short(..))
}

pub fn Habits.sender_of(self, line: Timed) -> Sender? {
  after = without_cells(line.after, @spare_cells)
  if_name = find_sender(line.before, after, @bar_ends_name)
  weekday = line.weekday else return if_name
  if_weekday = find_sender(weekday.lead, after, @bar_ends_name)
  if @has_weekday(line) or ends_with_bracket(weekday.lead) or if_name is none {
    // A weekday alone doesn't say which week.
    return if line.date is none { none } else { if_weekday }
  }

  // "Sun, 3 Jan 2027 9:02, Ann" could be from either of them.
  if if_weekday is some(other) and other.layout != :name_then_time { none } else { if_name }
}
