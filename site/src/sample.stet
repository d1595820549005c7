// A made-up fortnight at a made-up office, which the page shows until a chat is pasted.
import random
import ./rules/pauses { hour, minute }

const cast: List<Text> = ["Priya", "Marcus", "Jo", "Tomás", "Wen", "Dev", "Gail"]

// Each row has a day in January, an hour and a minute, the usual seconds between messages, and the
// initial of each message's sender.
const conversations: List<(Int, Int, Int, Int, Text)> = [
  (4, 9, 2, 12, "PMPJTMWJDPTJMWPG"),
  (4, 11, 20, 100, "DDDDD"),
  (4, 12, 45, 25, "MJMJMMJMJ"),
  (4, 16, 50, 40, "PTWPTG"),
  (5, 8, 35, 120, "WTWT"),
  (5, 11, 55, 9, "MJPMTJWMJPDMJTPMJWMJPTMG"),
  (5, 15, 10, 30, "PPP"),
  (5, 19, 40, 70, "DDDDDDDDD"),
  (6, 9, 30, 45, "PWPWPWWP"),
  (6, 13, 15, 60, "G"),
  (6, 15, 40, 18, "PJMPJTJMPJG"),
  (6, 18, 20, 110, "TDTD"),
  (7, 8, 10, 20, "PPPP"),
  (7, 10, 45, 14, "JMJMJMJJMJMJMM"),
  (7, 14, 5, 95, "WDTWDG"),
  (7, 17, 10, 50, "PG"),
  (8, 9, 15, 35, "PMTPJW"),
  (8, 12, 10, 30, "MJMJM"),
  (8, 16, 55, 6, "TPDPWTDMPJDWTPDGPDTWJMDPTDWPMJDTPG"),
  (9, 11, 30, 130, "DDD"),
  (10, 19, 5, 60, "PPGP"),
  (11, 9, 5, 20, "PJMWPTJMG"),
  (11, 13, 30, 80, "WTWTW"),
  (11, 17, 45, 90, "DDDDDD"),
  (12, 10, 10, 15, "PMJPMJTPWMJG"),
  (12, 14, 50, 20, "JMJMJM"),
  (13, 8, 50, 60, "T"),
  (13, 12, 0, 11, "MJTMPWJMTDJMPJMW"),
  (13, 16, 25, 70, "PDPDD"),
  (14, 9, 40, 40, "PWTPG"),
  (14, 15, 15, 25, "JJJJ"),
  (14, 21, 30, 100, "DDDDDDD"),
  (15, 11, 5, 30, "PTPTPT"),
  (15, 16, 30, 10, "JMPTWJDMPJTWMJPMTJG"),
]

pub fn thread() -> Text {
  var dice = random.new(4), lines = List<Text>()
  for (day, hours, minutes, pace, initials) in conversations {
    var at = hours * hour + minutes * minute
    for initial in initials.bytes {
      name = cast.first_where(member => member[0] == initial) else panic("nobody has that initial")
      clock = [at / hour, at % hour / minute, at % minute].map(part => part.zero_pad(2)).join(":")
      lines.push("2027-01-{day.zero_pad(2)} {clock} {name}")
      at += dice.between(pace / 3, pace * 5 / 3)
    }
  }

  lines.join("\n")
}
