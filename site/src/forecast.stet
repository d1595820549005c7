// Keeps a chat together with all that's worked out from it, so that none of it can go stale.
import ./reading/chat { Chat, is_same_name }
import ./rules/pauses { Rhythm, cutoffs, fallback_cutoff, learn, pauses_in }
import ./rules/storms { Storm, Weather, in_time_order }

pub type Forecast {
  pub readonly chat: Chat,
  pub readonly pauses: List<Int>,
  pub readonly rhythm: Rhythm?,
  pub readonly weather: Weather,
}
  // The storms are this chat's: laid end to end, they're its messages in time order.
  claim @weather.storms.flat_map(storm => storm.messages) == in_time_order(@chat.messages)
  // The cutoff in use is one of the round ones.
  claim cutoffs.has(@weather.cutoff)
  // What's been learned was learned from this chat.
  claim @pauses == pauses_in(@chat.messages) and @rhythm == learn(@pauses)

pub fn Forecast.new(take chat: Chat) -> Forecast {
  claim identical(result.chat, chat)
  claim result.weather.cutoff == result.usual_cutoff()

  pauses = pauses_in(chat.messages)
  rhythm = learn(pauses)
  weather = Weather(chat.messages, rhythm?.cutoff else fallback_cutoff)
  Forecast { chat, pauses, rhythm, weather }
}

pub fn Forecast.usual_cutoff(self) -> Size {
  claim if @rhythm is some(learned) { result == learned.cutoff } else { result == 30 * 60 }

  @rhythm?.cutoff else fallback_cutoff
}

// A notch is a position among the cutoffs. With none, this goes back to the usual one.
pub fn Forecast.choose_cutoff(edit self, notch: Int?) {
  claim identical(@chat, old @chat)
  claim @weather.cutoff == if notch is some(chosen) { cutoffs[chosen] } else { @usual_cutoff() }

  cutoff = if notch is some(chosen) { cutoffs[chosen] } else { @usual_cutoff() }
  @weather = Weather(@chat.messages, cutoff)
}

// A storm's kind goes by its senders' numbers, so a duet has exactly two names.
pub proof fn voices_differ_just_as_names_do(forecast: Forecast, storm: Storm) {
  require forecast.weather.storms.has(storm)

  spec people = forecast.chat.people
  claim every message in storm.messages { message.sender < people.size }
  claim every a in storm.messages {
    every b in storm.messages {
      (a.sender == b.sender) == is_same_name(people[a.sender], people[b.sender])
    }
  }

  spec thread = forecast.weather.storms.flat_map(other => other.messages)
  prove every message in storm.messages { thread.has(message) }
}
