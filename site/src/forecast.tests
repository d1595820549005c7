import ./reading/chat { read_chat }

type Sender = ann | bob | builds | cy

data Sent { sender: Sender, minutes: u8 }

type Notch = Int where 0 <= it < 19
type Step = mute(Sender) | unmute(Sender) | slide(Notch) | reset

// The minutes are tripled, so that the pauses fall on both sides of most cutoffs.
fn forecast_of(sent: [Sent]) -> Forecast {
  lines = sent.map(line => {
    at = Int(line.minutes) * 3
    "2027-01-04 {(at / 60).zero_pad(2)}:{(at % 60).zero_pad(2)} {line.sender.name}"
  })

  Forecast(read_chat(lines.join("\n")))
}

fn named_storms(forecast: Forecast) -> List<List<(Int, Text)>> {
  forecast.weather.storms.map(storm => {
    storm.messages.map(message => (Int(message.at), forecast.chat.people[message.sender]))
  })
}

test "muting gives the weather that deleting the sender's lines would, until it's undone" (
  first: Sent,
  more: List<Sent>,
  steps: List<Step>,
) {
  sent = [first] + more
  var forecast = forecast_of(sent), kept = sent, muted = Set<Sender>()
  var cutoff = forecast.weather.cutoff
  for step in steps {
    match step {
      :mute(sender) | :unmute(sender) => {
        person = forecast.chat.people.find(sender.name) else continue
        forecast.set_muted(person, step is :mute(_))
        if step is :unmute(_) {
          _ = muted.swap_remove(sender)
        } else if kept.any(line => line.sender != sender) {
          _ = muted.add(sender)
        }

        kept = sent.filter(line => not muted.has(line.sender))
      }
      :slide(notch) => {
        forecast.choose_cutoff(notch)
        cutoff = cutoffs[notch]
      }
      :reset => {
        forecast.choose_cutoff(none)
        cutoff = forecast_of(kept).weather.cutoff
      }
    }

    var by_hand = forecast_of(kept)
    by_hand.choose_cutoff(cutoffs.find(cutoff))
    expect forecast.weather.cutoff == cutoff and named_storms(forecast) == named_storms(by_hand)
    expect forecast.pauses == by_hand.pauses and forecast.rhythm == by_hand.rhythm
    expect forecast.remaining().map(person => forecast.chat.people[person]) == by_hand.chat.people
    expect forecast.muted().map(person => forecast.chat.people[person])
      == forecast_of(sent.filter(line => muted.has(line.sender))).chat.people
  }

  for person in forecast.muted() { forecast.set_muted(person, false) }
  var untouched = forecast_of(sent)
  untouched.choose_cutoff(cutoffs.find(cutoff))
  expect forecast.weather == untouched.weather
}

test "a storm that only a muted sender held together comes apart" {
  var forecast = Forecast(read_chat("9:00 Ann\n9:25 Builds\n9:50 Bob"))
  expect forecast.weather.storms.size == 1
  forecast.set_muted(1, true)
  expect named_storms(forecast) == [[(9 * 3600, "Ann")], [(9 * 3600 + 50 * 60, "Bob")]]
}

test "the last person who's heard can't be muted" {
  var forecast = Forecast(read_chat("9:00 Ann\n9:01 Bob"))
  forecast.set_muted(1, true)
  forecast.set_muted(0, true)
  expect forecast.muted() == [1] and forecast.remaining() == [0]
}
