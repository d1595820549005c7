import ./storms { Message, Storm, Weather }

// One storm, in which these people speak in turn at an even pace.
pub fn storm_of(senders: [Size], seconds_apart: Size = 10) -> Storm {
  messages =
    List.filled_by(senders.size, i => Message { at: i * seconds_apart, sender: senders[i] })
  Weather(messages, seconds_apart).storms[0]
}
