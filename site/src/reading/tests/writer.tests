// Writes chats with many names, dates and layouts, for the tests that read them back. The writing
// shares no code with the reading.
import time { Date }
import ../chat { Chat, read_chat }

// In seconds, midnight at the start of Sunday 3 January 2027.
pub const sunday = 1_798_934_400

pub const day = 86_400
pub const ten_minutes = 600

// The Friday after.
pub const copy_day = sunday + 5 * day

// Many of these begin or end like each other, or like a part of a date or a time.
pub const names: List<Text> = [
  "Ann",
  "Ann Lee",
  "Lee",
  "Lee, Ann",
  "Lee, Bob",
  "Ann [HR]",
  "[IT] Ann",
  `Ann "Nan"`,
  "Wei",
  "Wei Sun",
  "Joe",
  "Joe Friday",
  "Amy",
  "Amélie",
  "Zoe",
  "Z",
  "T",
  "June",
  "Theresa May",
  "Agent 7",
  "pm_bot",
  "pm2",
  "UTCbot",
  "美咲",
  "Ann 👩\u{200d}💻",
  "Zoë ❤\u{fe0f}",
  "O'Neil",
  "Jean-Luc",
  "J. R. Smith Jr.",
  "Sam (Legal)",
  "Sam (Sales)",
  "ann@example.com",
  "Ana María de la Cruz",
]

const date_styles: List<Text> = [
  "<year>-<mm>-<dd> ",
  "<dd>/<mm>/<year>, ",
  "<d>.<mm>.<yy> ",
  "<d> <Month> <year> ",
  "<Mon> <d>, <year> at ",
  "<Mon>. <d>, <year>, ",
  "<dd>-<Mon>-<year> ",
  "<d>-<Mon>-<yy> ",
  "<Day> <year>-<mm>-<dd> ",
  "<Day>, <d> <Mon> <year> ",
]

// A paste's times are kept as written if they're all in one zone.
const time_styles: List<Text> = [
  "<24>", "<24>:<ss>", "<12> <AM>", "<12>:<ss>\u{202f}<AM>", "<12><a>.m.", "<24>Z", "<24>+01:00",
  "<24>:<ss>.250-0800", "<24>:<ss>,250", "<24>:<ss> +0530", "<24>:<ss> -05:00", "<24> UTC",
  "<24> GMT+1", "<12> <AM> +01:00", "<12> <a>. m.", "<12> <a>.m", "<12> <AM> EST", "<24> CET",
]

const iso_endings: List<Text> = ["", "Z", "+01:00", "-05:00", "-05", ":<ss>Z"]

pub const stamp_styles: List<Text> = iso_endings.map(ending => "<year>-<mm>-<dd>T<24>{ending}")
  + date_styles.flat_map(date => time_styles.map(clock => date + clock))
  + ["<24>, <dd>/<mm>/<year>", "<12> <AM> <Day> <d> <Mon> <year>", "<year>-<mm>-<dd> - <24>"]

// These are read back on the Monday.
pub const recent_styles: List<Text> = [
  "<near> at <12> <AM>", "<near> <24>", "<Mon> <d> at <24>", "<Day>, <d> <Month> <24>",
  "<d>/<mm> <12> <AM>", "<24>, <d>/1", "<24> <Mon> <d>", "<24> <d> <Mon>", "<24> <near>",
]

pub const heading_styles: List<Text> = [
  "<d> <Month> <year>",
  "<year>.<mm>.<dd> <Day>",
  "<year>/<mm>/<dd>(<Day>)",
  "Day changed <Day> <Mon> <dd> <year>",
  "<Day>, <Month> <d>",
  "<d> <Mon>",
  "<Day>",
]

pub const layouts: List<Text> = [
  "<stamp> <name>",
  "<stamp> - <name>: lunch at 12:30, anyone?",
  "[<stamp>] <name>: hello",
  "[<stamp>] <<name>> hello",
  "<stamp>,<cell>",
  "<stamp>, <cell>, hello",
  "<stamp>, <cell>: hello",
  `"<stamp>",<quoted>,"hello, and this goes on`,
  "<stamp>;<name>;hello",
  "<stamp> | <name> | hello",
  "<stamp>\t<name>\thello",
  "<name> <stamp>",
  "<name> — <stamp>",
  "<name> (<stamp>): hello",
  "<name>\t<stamp>\thello",
  "<cell>,<stamp>,hello",
  `<quoted>,"<stamp>"`,
]

// How chat apps head a message whose text is on the lines below.
pub const bylines: List<Text> = [
  "<name>  <12> <AM>",
  "<name>  <24>",
  "<name> — <dd>/<mm>/<year> <24>",
  "<name>, [<dd>.<mm>.<year> <24>]",
  "<name> <year>-<mm>-<dd> <24>",
  "[<12> <AM>] <name>",
  "<name>\n  <12> <AM>",
  "<name>\n\t<Day>, <d> <Mon> <year> at <24>",
]

pub data Said { at: Int, name: Text }

// CSV has to quote milliseconds after a comma, or they'd be a cell of their own.
pub fn style_for(layout: Str, stamp: Str) -> Text {
  needs_quotes = layout.starts_with("<stamp>,") and stamp.ends_with(",250")
  layout.replace("<stamp>", if needs_quotes { "\"{stamp}\"" } else { stamp })
}

// Fills in the holes of a style, such as <name> and <24>.
pub fn line_for(said: Said, style: Str) -> Text {
  date = Date.from_day_number(said.at / day)
  hours = said.at % day / 3600
  minutes = (said.at % 3600 / 60).zero_pad(2)
  month = time.month_names[date.month - 1]
  quoted = `"` + said.name.replace(`"`, `""`) + `"`
  holes: List<(Text, Text)> = [
    ("year", "{date.year}"),
    ("yy", "{date.year % 100}"),
    ("Month", month),
    ("Mon", month[..3]),
    ("mm", date.month.zero_pad(2)),
    ("dd", date.day.zero_pad(2)),
    ("d", "{date.day}"),
    ("Day", weekday_of(said)),
    ("24", "{hours.zero_pad(2)}:{minutes}"),
    ("12", "{(hours + 11) % 12 + 1}:{minutes}"),
    ("ss", (said.at % 60).zero_pad(2)),
    ("near", if said.at < sunday + day { "Yesterday" } else { "Today" }),
    ("AM", if hours < 12 { "AM" } else { "PM" }),
    ("a", if hours < 12 { "a" } else { "p" }),
    ("name", said.name),
    ("quoted", quoted),
    ("cell", if said.name.has(',') or said.name.has('"') { quoted } else { said.name }),
  ]
  var line: Text = style
  for (hole, filling) in holes { line = line.replace("<{hole}>", filling) }
  line
}

pub fn weekday_of(said: Said) -> Text {
  ["Sun", "Mon", "Tue", "Wed", "Thu", "Fri", "Sat"][(said.at - sunday).floor_div(day).floor_mod(7)]
}

pub fn read_on(pasted: Str, copied_at: Int) -> Chat {
  read_chat(pasted, copied_on: Date.from_day_number(copied_at / day))
}

pub fn read_back(thread: [Said], style: Str) -> Chat {
  pasted = thread.map(said => line_for(said, style)).join("\n")
  read_chat(pasted, order: :day_first, copied_on: Date.from_day_number(sunday / day + 1))
}

pub fn heard_in(chat: Chat) -> List<Said> {
  chat.messages.map(message => Said { at: message.at, name: chat.people[message.sender] })
}

pub type Place = alone | first | last

pub data Post { speaker: u8, aside: u8?, place: Place }

pub fn thread_of(posts: [Post]) -> List<Said> {
  List.filled_by(posts.size, i => Said {
    at: sunday + day + i * 60,
    name: names[posts[i].speaker % names.size],
  })
}

// Up to one message in three has a line that could be mistaken for something else.
pub fn with_text_below(posts: [Post], byline: Str, asides: [Text]) -> Text {
  var pasted = "4 January 2027\n"
  for i, said in thread_of(posts) {
    aside = if i % 3 == 2 and posts[i].aside is some(pick) {
      asides[pick % asides.size]
    } else {
      "ok"
    }

    text = match posts[i].place {
      :alone => aside
      :first => "{aside}\nhello"
      :last => "hello\n{aside}"
    }

    pasted.add("{line_for(said, byline)}\n{text}\n")
  }

  pasted
}

// How an app writes a sender, a follow-up and a heading. <when> is the date that it shows that day.
pub data App { byline: Text, follow_up: Text, date: Text, heading: Text = "" }

pub const apps: List<App> = [
  App {
    byline: "<name>\n  <12> <AM>",
    follow_up: "<12>",
    date: "<Day>, <Month> <d>",
    heading: "<when>",
  },
  App { byline: "<name>  <24>", follow_up: "[<24>]", date: "<d> <Mon>", heading: "\n<when>\n" },
  App { byline: "<name> — <when><12> <AM>", follow_up: "[<12> <AM>]", date: "<mm>/<dd>/<year> " },
  App { byline: "[<when><12> <AM>] <name>", follow_up: "<12> <AM>", date: "<mm>/<d> " },
  App { byline: "<name> <when><24>", follow_up: "<24>", date: "<Mon> <d> at " },
  App { byline: "<name>\n\t<when><12> <AM>", follow_up: "[<12>]", date: "<Day> <d> <Mon>, " },
]

// Some of these could pass for a follow-up, a heading or a name if they weren't a first line.
const texts: List<Text> = [
  "hello",
  "Ann",
  "<24>",
  "[<12> <AM>]",
  "Today",
  "Jan 4\nok",
  "ok\n\nsee you at 10:30",
  "1/4\n1/5",
]

pub data Remark { speaker: u8, pause: u8, text: u8 }

pub fn copy_from(
  app: App,
  thread: [Said],
  remarks_made: [Remark],
  has_first_heading: Bool,
) -> Text {
  var lines = List<Text>(), senders = 0
  for i, said in thread {
    is_new_day =
      thread.get(i - 1).map(above => above.at / day != said.at / day) else has_first_heading
    has_heading = is_new_day and not app.heading.is_empty()
    is_follow_up = not has_heading
      and thread.get(i - 1) is some(above)
      and above.name == said.name
      and said.at - above.at <= ten_minutes
    style = if has_heading {
      "{app.heading}\n{app.byline}"
    } else if is_follow_up {
      app.follow_up
    } else {
      app.byline
    }

    // It takes some plain text to show that a paste has its text below its senders.
    if not is_follow_up { senders += 1 }
    is_plain = i < 2 or not is_follow_up and senders % 3 != 0
    text = if is_plain { "hello" } else { texts[remarks_made[i].text % texts.size] }
    lines.push(line_for(said, "{style}\n{text}".replace("<when>", when_in(app, said.at))))
  }

  lines.join("\n")
}

fn when_in(app: App, at: Int) -> Text {
  has_headings = not app.heading.is_empty()
  if at >= copy_day {
    return if has_headings { "Today" } else { "" }
  }

  if at < copy_day - day { return app.date }
  if has_headings { "Yesterday" } else { "Yesterday at " }
}
