// Writes the mock weather report. The jokes are fixed, and the names and figures are the chat's.
import ./reading/chat { Chat }
import ./rules/kinds { Kind, kind_of, voices }
import ./rules/pauses { day, hour }
import ./rules/storms { Storm }
import ./rules/tally { Lead, lead_in, leaders }
import ./wording { clock, day_name, listed, listed_in_full, span }

pub data Item { key topic: Text, text: Text }

pub data Report { headline: Text, summary: Text, items: List<Item>, footnote: Text? }

pub fn Report.new(chat: Chat, storms: [Storm], muted: [Int]) -> Report {
  fallen = storms.sum(storm => storm.messages.size)
  counts = Kind.all.map(kind => Int(storms.count(storm => kind_of(storm) == kind)))
  kinds = Kind.all.map(kind => counts[Int(kind)].with_noun(kind.noun, "{kind.noun}s"))
  items = [
    fronts(chat, storms),
    worst_pile_on(chat, storms),
    regular_duet(chat, storms),
    longest_monologue(chat, storms),
    outlook(storms),
  ]
  Report {
    headline: headline_for(lead_in(counts).holders.map(index => Kind.all[index])),
    summary: "{messages(fallen)} fell in {storms.size.with_noun("storm", "storms")}: "
      + "{listed(kinds)}.",
    items: items.filter_map(item => item),
    footnote: muting_note(muted.map(person => chat.people[person])),
  }
}

pub fn Report.plain_text(self) -> Text {
  var lines = @items.map(item => "{item.topic}: {item.text}")
  if @footnote is some(footnote) { lines.push(footnote) }
  "⛈️ {@headline}\n{@summary}\n\n{lines.join("\n")}"
}

fn headline_for(commonest: [Kind]) -> Text {
  match commonest {
    [:monologue] => "Persistent monologues, little chance of a reply"
    [:duet] => "Scattered duets that could have been DMs"
    [:pile_on] => "Severe pile-on warning for all desks"
    else => "Unsettled, with a chance of everyone"
  }
}

fn messages(count: Int) -> Text { count.with_noun("message", "messages") }

fn fronts(chat: Chat, storms: [Storm]) -> Item? {
  most = leaders(storms, chat.people.size)
  starters = credit(chat, most.starters, "started")
  enders = credit(chat, most.enders, "ended")
  Item { topic: "Fronts", text: "{starters}. {enders}, and nobody had anything to add." }
}

fn credit(chat: Chat, lead: Lead, verb: Str) -> Text {
  names = listed(lead.holders.map(person => chat.people[person]))
  sharing = if lead.holders.size > 1 { " each" } else { "" }
  "{names} {verb} {lead.count.with_noun("storm", "storms")}{sharing}"
}

fn biggest(storms: [Storm], kind: Kind) -> Storm? {
  storms.filter(storm => kind_of(storm) == kind).max_by(storm => storm.messages.size)
}

fn worst_pile_on(chat: Chat, storms: [Storm]) -> Item? {
  storm = try biggest(storms, :pile_on)
  length = if storm.seconds() == 0 { "no time at all" } else { span(storm.seconds()) }
  Item {
    topic: "Damage",
    text: "Storm {chat.people[storm.first().sender]} made landfall on "
      + "{day_name(storm.first().at, chat.has_dates)}, with {messages(storm.messages.size)} in "
      + "{length}. No work survived.",
  }
}

fn regular_duet(chat: Chat, storms: [Storm]) -> Item? {
  var duets = Map<List<Size>, Int>()
  for storm in storms {
    if kind_of(storm) == :duet { duets.get_or_insert(voices(storm.messages).sorted(), 0) += 1 }
  }

  (pair, count) = try duets.map((people, times) => (people, times)).max_by(((_, times)) => times)
  names = listed(pair.map(person => chat.people[person]))
  Item {
    topic: "Microclimate",
    text: "{names} have their own, with {count.with_noun("duet", "duets")}.",
  }
}

fn longest_monologue(chat: Chat, storms: [Storm]) -> Item? {
  storm = try biggest(storms, :monologue)
  name = chat.people[storm.first().sender]
  Item {
    topic: "Fog",
    text: "{name} sent {messages(storm.messages.size)} into it on "
      + "{day_name(storm.first().at, chat.has_dates)}. Nothing came back.",
  }
}

fn outlook(storms: [Storm]) -> Item? {
  var starts = List.filled(24, 0)
  for storm in storms { starts[storm.first().at.floor_mod(day) / hour] += 1 }
  peak = lead_in(starts)
  if peak.count < 2 { return none }
  from = peak.holders[0] * hour
  Item {
    topic: "Outlook",
    text: "{peak.count} storms broke between {clock(from)} and {clock(from + hour)}. Mute accordingly.",
  }
}

// Everyone is named, since those who read the report can't see the list on the page.
fn muting_note(names: [Text]) -> Text? {
  if names.is_empty() { none } else { "Muted: {listed_in_full(names)}." }
}
