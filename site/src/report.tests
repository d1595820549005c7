import ./forecast { Forecast }
import ./reading/chat { read_chat }
import ./rules/storms { Weather }

fn report_on(text: Str) -> Report {
  chat = read_chat(text.replace(";", "\n"))
  Report(chat, Weather(chat.messages, 600).storms, [])
}

test "a lone message gets only the items that apply, in the singular" {
  expect report_on("9:00 Ann").plain_text() == """
    ⛈️ Persistent monologues, little chance of a reply
    1 message fell in 1 storm: 1 monologue, 0 duets and 0 pile-ons.

    Fronts: Ann started 1 storm. Ann ended 1 storm, and nobody had anything to add.
    Fog: Ann sent 1 message into it on Day 1. Nothing came back.
    """
}

test "a pair is the same whoever speaks first, and people who tie share the credit" {
  report = report_on("8:00 Cy;8:01 Ann;9:00 Ann;9:01 Bob;9:50 Bob;9:51 Ann")
  expect report.headline == "Scattered duets that could have been DMs"
  expect report.items.map(item => item.text) == [
    "Cy, Ann and Bob started 1 storm each. Ann ended 2 storms, and nobody had anything to add.",
    "Ann and Bob have their own, with 2 duets.",
    "2 storms broke between 09:00 and 10:00. Mute accordingly.",
  ]
}

test "the biggest pile-on is named after whoever started it" {
  report = report_on("8:00 A;8:01 B;8:09 C;9:00 B;9:01 A;9:01 C;9:02 A")
  expect report.headline == "Severe pile-on warning for all desks"
  expect report.items[1].text.starts_with(
    "Storm B made landfall on Day 1, with 4 messages in 2 min."
  )
}

test "the report goes by those who remain, and ends by naming all who are muted" {
  text = "9:00 Zed;9:01 Builds;9:02 Ann;9:03 Di;9:04 Cy;9:05 Builds;9:06 Ann"
  var forecast = Forecast(read_chat(text.replace(";", "\n")))
  for person in [4, 1, 3, 0] { forecast.set_muted(person, true) }
  expect Report(forecast.chat, forecast.weather.storms, forecast.muted()).plain_text() == """
    ⛈️ Persistent monologues, little chance of a reply
    2 messages fell in 1 storm: 1 monologue, 0 duets and 0 pile-ons.

    Fronts: Ann started 1 storm. Ann ended 1 storm, and nobody had anything to add.
    Fog: Ann sent 2 messages into it on Day 1. Nothing came back.
    Muted: Zed, Builds, Di and Cy.
    """
}

type Coworker = ann | bob | cy | di

data Exchange { starter: Coworker, replies: List<Coworker> }

// A plain version of the credit, from who it was in each storm.
fn plain_credit(people: [Text], doers: [Coworker], verb: Str) -> Text {
  for most in reverse 1..=doers.size {
    storms = if most == 1 { "1 storm" } else { "{most} storms" }
    match people.filter(name => doers.count(doer => doer.name == name) == most) {
      [] => continue
      [a] => return "{a} {verb} {storms}"
      [a, b] => return "{a} and {b} {verb} {storms} each"
      [a, b, c] => return "{a}, {b} and {c} {verb} {storms} each"
      [a, b, ..] => return "{a}, {b} and 2 others {verb} {storms} each"
    }
  }

  panic("there were no storms")
}

test "the report names whoever started and ended the most" (first: Exchange, more: List<Exchange>) {
  exchanges = [first] + more
  var text = ""
  for i, exchange in exchanges {
    for sender in [exchange.starter] + exchange.replies {
      text.add("{2027 + i}-01-04 09:00 {sender.name}\n")
    }
  }

  people = read_chat(text).people
  starters = exchanges.map(exchange => exchange.starter)
  enders = exchanges.map(exchange => exchange.replies.last() else exchange.starter)
  expect report_on(text).items[0].text
    == "{plain_credit(people, starters, "started")}. {plain_credit(people, enders, "ended")}, "
      + "and nobody had anything to add."
}
