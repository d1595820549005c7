// Learns a chat's usual pauses, and from them the cutoff at which a storm ends.
import ./storms { Message, in_time_order }

pub const minute = 60
pub const hour = 60 * minute
pub const day = 24 * hour

// A cutoff is always one of these round numbers of seconds, so it's displayed without rounding.
pub const cutoffs: List<Size> = [30]
  + [1, 2, 3, 5, 7, 10, 15, 20, 30, 45].map(n => n * minute)
  + [1, 2, 3, 4, 6, 8, 12, 24].map(n => n * hour)

pub const fallback_cutoff = 30 * minute

// Nobody would say that a conversation was over after less than this.
const shortest_learned_cutoff = 2 * minute

// A chat has two kinds of pause only if the long ones are about this many times the short ones.
const least_contrast = 6.0

// This is added to a pause before taking its logarithm. Many chats are stamped only to the minute,
// and without it the step from 0 to 60 seconds would look like the widest gap of all.
const softening = 30.0

// The median pause within a conversation, the median between two, and a cutoff that parts them.
pub data Rhythm { reply: Int, lull: Int, cutoff: Size }

pub fn pauses_in(pasted: [Message]) -> List<Int> {
  claim result.size == max(pasted.size - 1, 0)
  claim every pause in result { pause >= 0 }

  thread = in_time_order(pasted)
  List.filled_by(max(thread.size - 1, 0), i => thread[i + 1].at - thread[i].at)
}

// Returns none if the pauses don't fall into short ones and long ones.
pub fn learn(pauses: [Int]) -> Rhythm? {
  // A learned cutoff is a round one of at least 2 minutes, between the usual reply and the usual
  // lull.
  claim if result is some(rhythm) { cutoffs.has(rhythm.cutoff) and rhythm.cutoff >= 120 }
  claim if result is some(rhythm) { rhythm.reply <= rhythm.cutoff < rhythm.lull }

  candidates = cutoffs.filter(cutoff => cutoff >= shortest_learned_cutoff)
  scored = candidates.filter_map(cutoff => separation(pauses, cutoff).map(score => (cutoff, score)))
  (_, best_score) = try scored.max_by(((_, score)) => score)

  // The cutoffs in an empty stretch all score the same, and the middle one is the safest.
  best = scored.filter(((_, score)) => score == best_score)
  (cutoff, _) = best[(best.size - 1) / 2]
  Rhythm {
    reply: median(pauses.filter(pause => pause <= cutoff)),
    lull: median(pauses.filter(pause => pause > cutoff)),
    cutoff,
  }
}

// Scores how cleanly a cutoff parts the pauses, by Otsu's method on a logarithmic scale.
fn separation(pauses: [Int], cutoff: Int) -> F64? {
  short = pauses.filter(pause => pause <= cutoff)
  long = pauses.filter(pause => pause > cutoff)
  if short.is_empty() or long.is_empty() { return none }
  distance = mean_logarithm(long) - mean_logarithm(short)
  if distance < least_contrast.ln() { return none }
  F64(short.size) * F64(long.size) * distance * distance
}

fn mean_logarithm(pauses: [Int]) -> F64 {
  pauses.sum(pause => (F64(pause) + softening).ln()) / F64(pauses.size)
}

fn median(pauses: [Int]) -> Int { pauses.sorted()[pauses.size / 2] }

// Counts the pauses from each of the cutoffs up to the next, and lastly those beyond them all.
pub fn histogram(pauses: [Int]) -> List<Int> {
  var counts = List.filled(cutoffs.size + 1, 0)
  for pause in pauses {
    counts[cutoffs.partition_point(cutoff => cutoff < pause)] += 1
  }

  counts
}
