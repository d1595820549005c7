// Moves through the thread one message at a time. A position counts messages from the thread's
// start, so it keeps its meaning when the cutoff changes.
import ./kinds { voices }
import ./storms { Storm }

// A step counts messages from the start of its storm.
pub data Spot { storm: Size, step: Size }

pub fn start_of(storms: [Storm], index: Size) -> Int {
  storms[..index].sum(storm => storm.messages.size)
}

pub fn spot_at(storms: [Storm], position: Size) -> Spot? {
  claim (result is none) == (position >= storms.sum(storm => storm.messages.size))
  claim if result is some(spot) {
    spot.storm < storms.size
      and spot.step < storms[spot.storm].messages.size
      and storms[..spot.storm].sum(storm => storm.messages.size) + spot.step == position
  }

  var step = position
  for index, storm in storms {
    if step < storm.messages.size { return Spot { storm: index, step } }
    step -= storm.messages.size
  }

  none
}

// A storm's first bolt comes from the cloud, and each later one from the speaker before.
pub data Bolt { from: Size?, to: Size }

pub fn bolt_at(storm: Storm, step: Size) -> Bolt {
  Bolt {
    from: if step == 0 { none } else { storm.messages[step - 1].sender },
    to: storm.messages[step].sender,
  }
}

// How many seconds the replay stays on a message. Longer pauses take longer, but not in proportion.
pub fn hold_at(storm: Storm, step: Size) -> F64 {
  next = storm.messages.get(step + 1) else return 2.6
  gathering = if step == 0 { 0.7 } else { 0.0 }
  gathering + min(0.36 + 0.22 * (F64(next.at - storm.messages[step].at) / 15.0).log1p(), 1.3)
}

// Who has played which part in a storm so far. Nobody has ended it until its last message.
pub data Cast { starter: Size, speaker: Size, ender: Size?, joined: List<Size> }

pub fn cast_at(storm: Storm, step: Size) -> Cast {
  Cast {
    starter: storm.first().sender,
    speaker: storm.messages[step].sender,
    ender: if step == storm.messages.size - 1 { storm.last().sender } else { none },
    joined: voices(storm.messages[..step + 1]),
  }
}
