import ./reading/chat { read_chat }
import ./rules/pauses { learn, pauses_in }
import ./rules/storms { Weather }

test "the learned cutoff recovers just the conversations that the sample was written from" {
  messages = read_chat(thread()).messages
  rhythm = learn(pauses_in(messages)) else panic("nothing was learned")
  sizes = Weather(messages, rhythm.cutoff).storms.map(storm => storm.messages.size)
  expect sizes == conversations.map(row => row.4.size)
}
