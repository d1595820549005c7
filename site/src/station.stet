// The chat that's being shown, and the weather that follows from it.
import ./forecast { Forecast }
import ./reading/chat { Chat, read_chat }
import ./sample

var shown = Forecast(read_chat(sample.thread()))
pub var is_sample = true

// This goes up with each new chat, so that views can drop what they remember of the last one.
pub var edition = 0

pub live chat = @shown.chat
pub live heard_count = @shown.heard.size
pub live muted = @shown.muted()
pub live remaining = @shown.remaining()
pub live pauses = @shown.pauses
pub live rhythm = @shown.rhythm
pub live usual_cutoff = @shown.usual_cutoff()
pub live weather = @shown.weather

pub fn choose_cutoff(notch: Int?) { @shown.choose_cutoff(notch) }

pub fn set_muted(person: Int, is_muted: Bool) { @shown.set_muted(person, is_muted) }

pub fn show(chat: Chat) {
  require chat.messages.size > 0

  @shown = Forecast(chat)
  @is_sample = false
  @edition += 1
}

pub fn show_sample() {
  show(read_chat(sample.thread()))
  @is_sample = true
}
