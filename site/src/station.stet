// The chat that's being shown, and the weather that follows from it.
import ./reading/chat { Chat, read_chat }
import ./rules/pauses { fallback_cutoff, learn, pauses_in }
import ./rules/storms { Weather }
import ./sample

pub var chat = read_chat(sample.thread())
pub var is_sample = true

// This goes up with each new chat, so that views can drop what they remember of the last one.
pub var edition = 0

var chosen_cutoff: Size? = none

pub live pauses = pauses_in(@chat.messages)
pub live rhythm = learn(@pauses)
pub live usual_cutoff = @rhythm?.cutoff else fallback_cutoff
pub live weather = Weather(@chat.messages, @chosen_cutoff else @usual_cutoff)

pub fn choose_cutoff(cutoff: Size?) { @chosen_cutoff = cutoff }

pub fn show(chat: Chat) {
  require chat.messages.size > 0

  @chat = chat
  @is_sample = false
  @edition += 1
  @chosen_cutoff = none
}

pub fn show_sample() {
  show(read_chat(sample.thread()))
  @is_sample = true
}
