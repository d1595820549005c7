// Whether 4/1 is 4 January or April 1.
import ../chat { read_chat }
import ../dates { DateOrder }
import ./helpers { log_of, read_barred }
import ./writer { Said, day, heard_in, layouts, line_for, style_for, sunday }

test "the order of day and month can be chosen" {
  expect log_of(read_chat("4/1/27 09:00 Ann", order: :day_first)) == ["2027-01-04T09:00 Ann"]
  expect log_of(read_chat("4/1/27 09:00 Ann", order: :month_first)) == ["2027-04-01T09:00 Ann"]
}

test "a heading settles the order of day and month if the messages' own dates don't" {
  chat = read_chat("2027-01-04 09:00 Ann\n2027-01-04 09:01 Bob\n13/1/27\n09:00 Ann")
  expect log_of(chat).last() == "2027-01-13T09:00 Ann"
}

test "1/4 follows the order of day and month, in which the day of the copy has no say" {
  (lines, order) = each(
    ("[1/4 9:02] Ann", DateOrder.month_first),
    ("[1/4 9:02] Ann|[13/4 9:02] Bob", :day_first),
    ("[1/4 9:02] Ann|[2/4 9:02] Bob", :day_first),
    ("[11/12 9:02] Ann|[12/12 9:02] Ann|[1/1 9:02] Bob", :day_first),
    ("[4/1/27 9:02] Ann|[5/1 9:02] Bob", :day_first),
    ("[1/4/27 9:02] Ann|[Today 9:02] Bob", :month_first),
    ("Ann  1/4/27 9:02|hi|Or 25/12 at 3:00|Bob  1/4/27 9:03|ok", :month_first),
  )
  expect read_barred(lines, each("2027-01-08", "2027-04-02")).date_order == order
}

test "a date that someone sent doesn't swap an export's days and months" {
  chat = read_chat("[04/01/2027, 23:59] Ann: it's due\n01/12/2027\n[05/01/2027, 00:01] Bob: ok")
  expect log_of(chat) == ["2027-01-04T23:59 Ann", "2027-01-05T00:01 Bob"]
}

test "a date in an export's text changes nothing" (days: List<u8>, first: u8, second: u8) {
  set_time_limit(120s)
  style = style_for(each(layouts), each("<dd>/<mm>/<year> <24>", "<mm>/<dd>/<yy> <24>"))
  lines =
    days.map(count => line_for(Said { at: sunday + Int(count % 9) * day, name: "Ann" }, style))
  mention = "\n{first % 32}/{second % 32}/2027\n"
  expect heard_in(read_chat(lines.join(mention))) == heard_in(read_chat(lines.join("\n")))
}
