fn date_in(text: Str, order: DateOrder = :day_first) -> Text? {
  var rest = text
  written = try take_last_date(edit rest)
  "{try written.resolve(order)}"
}

test "a date may be written in many ways" {
  text =
    each("2027-01-04T", "[04/01/2027, ", "4.1.27 ", "Monday, Jan 4, 2027 at ", "4th January 2027")
  expect date_in(text) == "2027-01-04"
  expect date_in("4/1/27", order: :month_first) == "2027-04-01"
}

test "a date has to be whole and real" {
  expect date_in(each("2027-02-29", "Jan 4", "4/1", "1/2/3", "Ann", "")) is none
}

test "what comes before the date and its own weekday is left" {
  var text: Str = "Monica, Mon 4 Jan 2027 "
  expect take_last_date(edit text) == :plain(2027, 1, 4)
  expect take_weekday(edit text, :plain(2027, 1, 5)) is none
  expect take_weekday(edit text, :plain(2027, 1, 4)) == 1
  expect text == "Monica, "
}

test "the order of day and month is guessed from all the dates" {
  expect likely_order([:year_last(4, 1, 2027), :year_last(13, 1, 2027)]) == :day_first
  expect likely_order([:year_last(4, 1, 2027), :year_last(4, 13, 2027)]) == :month_first
  expect likely_order([:year_last(4, 1, 2027), :year_last(5, 1, 2027)]) == :day_first
  expect likely_order([:year_last(1, 4, 2027), :year_last(1, 5, 2027)]) == :month_first
}
