// Keeps a chat together with all that's worked out from it, so that none of it can go stale.
import ./reading/chat { Chat, is_same_name }
import ./rules/kinds { voices }
import ./rules/pauses { Rhythm, cutoffs, fallback_cutoff, learn, pauses_in }
import ./rules/storms { Message, Storm, Weather, in_time_order }

pub type Forecast {
  pub readonly chat: Chat,
  // Whether each of the chat's people is muted.
  pub readonly is_muted: List<Bool>,
  // The messages of those who aren't.
  pub readonly heard: List<Message>,
  pub readonly pauses: List<Int>,
  pub readonly rhythm: Rhythm?,
  pub readonly weather: Weather,
}
  claim @is_muted.size == @chat.people.size
  claim @heard == @chat.messages.filter(message => not @is_muted[message.sender])
  // Muting never empties the sky.
  claim @heard.is_empty() == @chat.messages.is_empty()
  // The storms are this chat's: laid end to end, they're the messages that are heard, in time
  // order.
  claim @weather.storms.flat_map(storm => storm.messages) == in_time_order(@heard)
  // They depend on nothing but those messages and the cutoff.
  claim identical(@weather, Weather(@heard, @weather.cutoff))
  // The cutoff in use is one of the round ones.
  claim cutoffs.has(@weather.cutoff)
  // What's been learned was learned from those messages.
  claim @pauses == pauses_in(@heard) and @rhythm == learn(@pauses)

pub fn Forecast.new(take chat: Chat) -> Forecast {
  claim identical(result.chat, chat)
  claim result.weather.cutoff == result.usual_cutoff()
  claim not result.is_muted.has(true)

  is_muted = List.filled(chat.people.size, false)
  heard = chat.messages
  pauses = pauses_in(heard)
  rhythm = learn(pauses)
  weather = Weather(heard, rhythm?.cutoff else fallback_cutoff)
  Forecast { chat, is_muted, heard, pauses, rhythm, weather }
}

pub fn Forecast.usual_cutoff(self) -> Size {
  claim if @rhythm is some(learned) { result == learned.cutoff } else { result == 30 * 60 }

  @rhythm?.cutoff else fallback_cutoff
}

// A notch is a position among the cutoffs. With none, this goes back to the usual one.
pub fn Forecast.choose_cutoff(edit self, notch: Int?) {
  claim identical(@chat, old @chat) and @is_muted == old @is_muted
  claim @weather.cutoff == if notch is some(chosen) { cutoffs[chosen] } else { @usual_cutoff() }

  cutoff = if notch is some(chosen) { cutoffs[chosen] } else { @usual_cutoff() }
  @weather = Weather(@heard, cutoff)
}

// Nothing changes if this would mute the last person who's heard.
pub fn Forecast.set_muted(edit self, person: Int, is_muted: Bool) {
  require 0 <= person < @chat.people.size

  spec leaves_someone = any message in old @chat.messages {
    if message.sender == person { not is_muted } else { not (old @is_muted)[message.sender] }
  }

  claim if leaves_someone { @is_muted[person] == is_muted } else { identical(self, old self) }
  claim every other, was_muted in old @is_muted { other == person or @is_muted[other] == was_muted }
  claim identical(@chat, old @chat) and @weather.cutoff == old @weather.cutoff

  var wanted = @is_muted
  wanted[person] = is_muted
  heard = @chat.messages.filter(message => not wanted[message.sender])
  if heard.is_empty() { return }
  @is_muted = wanted
  @heard = heard
  @pauses = pauses_in(@heard)
  @rhythm = learn(@pauses)
  @weather = Weather(@heard, @weather.cutoff)
}

// These two lists keep the order of the chat's people.
pub fn Forecast.muted(self) -> List<Int> {
  claim every person: Int { result.has(person) == (@is_muted.get(person) == true) }
  claim every i in 1..result.size { result[i - 1] < result[i] }

  @everyone().filter(person => @is_muted[person])
}

pub fn Forecast.remaining(self) -> List<Int> {
  claim every person: Int { result.has(person) == (@is_muted.get(person) == false) }
  claim every i in 1..result.size { result[i - 1] < result[i] }

  @everyone().filter(person => not @is_muted[person])
}

fn Forecast.everyone(self) -> List<Int> { List.filled_by(@chat.people.size, person => Int(person)) }

// A storm's kind goes by its senders' numbers, so a duet has exactly two names.
pub proof fn voices_differ_just_as_names_do(forecast: Forecast, storm: Storm) {
  require forecast.weather.storms.has(storm)

  spec people = forecast.chat.people
  claim every message in storm.messages { message.sender < people.size }
  claim every a in storm.messages {
    every b in storm.messages {
      (a.sender == b.sender) == is_same_name(people[a.sender], people[b.sender])
    }
  }

  spec thread = forecast.weather.storms.flat_map(other => other.messages)
  prove every message in storm.messages { thread.has(message) }
}

// A muted sender never starts, ends or adds a voice to a storm.
pub proof fn the_muted_are_in_no_storm(forecast: Forecast, storm: Storm, person: Size) {
  require forecast.weather.storms.has(storm) and forecast.is_muted.get(person) == true

  claim storm.first().sender != person and storm.last().sender != person
  claim not voices(storm.messages).has(person)

  spec thread = forecast.weather.storms.flat_map(other => other.messages)
  prove every message in storm.messages { thread.has(message) }
  prove every message in storm.messages { message.sender != person }
}

// Whoever else is muted, the storms have each of a person's messages once, just as it was read.
pub proof fn the_rest_keep_their_messages(forecast: Forecast, person: Size) {
  require forecast.is_muted.get(person) == false

  spec thread = forecast.weather.storms.flat_map(storm => storm.messages)
  claim is_permutation(
    thread.filter(message => message.sender == person),
    forecast.chat.messages.filter(message => message.sender == person),
  )
}

// However it came about, a forecast with nobody muted has the whole chat's storms at its cutoff.
pub proof fn unmuting_everyone_brings_the_storms_back(before: Forecast, after: Forecast) {
  require identical(before.chat, after.chat) and before.weather.cutoff == after.weather.cutoff
  require not before.is_muted.has(true) and not after.is_muted.has(true)

  claim after.weather.storms == before.weather.storms
  claim after.weather.storms.flat_map(storm => storm.messages) == in_time_order(after.chat.messages)
}
