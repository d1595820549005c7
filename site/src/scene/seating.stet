// Decides who sits where in the office, and where the office stands.
import ../reading/chat { Chat }
import ./geometry { Area, Point }

pub const ground_height = 34.0

const widest_desk = 104.0
const narrowest_desk = 44.0
const most_desks = 12
const hues: List<Int> = [38, 195, 335, 140, 265, 12, 62, 222, 170, 300, 95, 355]

// Once the hues have all been used, they come round again a little shifted.
pub fn hue_of(person: Int) -> Int { (hues[person % hues.size] + person / hues.size * 14) % 360 }

pub data Desk { label: Text, hue: Int, x: F64 }

pub data Office {
  walls: Area,
  // How large the people and furniture are drawn, where 1 is full size.
  scale: F64,
  desks: List<Desk>,
  // The desk of each person who's present.
  seats: Map<Int, Int>,
}

// If there's no room for everyone, the quietest people share the last desk.
pub fn Office.new(chat: Chat, present: [Int], canvas: Area) -> Office {
  room = canvas.width - 36.0
  count = min(present.size, (room / narrowest_desk).to_int_clamped(2, most_desks))
  spacing = min(widest_desk, room / F64(count))
  scale = max(spacing / widest_desk, 0.62)
  left = (canvas.width - spacing * F64(count)) / 2.0
  owners = busiest(chat, present, if count < present.size { count - 1 } else { count })
  Office {
    walls: Area {
      left: left - 8.0,
      top: canvas.height - ground_height - 112.0 * scale,
      width: spacing * F64(count) + 16.0,
      height: 112.0 * scale,
    },
    scale,
    desks: List.filled_by(count, seat => {
      x = left + spacing * (F64(seat) + 0.5)
      if seat == owners.size {
        return Desk { label: "{present.size - seat} others", hue: 210, x }
      }

      Desk { label: chat.people[owners[seat]], hue: hue_of(owners[seat]), x }
    }),
    seats: Map.of(present, person => (person, Int(owners.find(person) else owners.size))),
  }
}

fn busiest(chat: Chat, present: [Int], count: Int) -> List<Int> {
  sent = chat.messages_by_person()
  present.sorted_by(person => -sent[person])[..count].sorted()
}

// The tip of the lightning rod on the roof above a desk.
pub fn Office.rod(self, seat: Int) -> Point {
  Point { x: @desks[seat].x, y: @walls.top - 30.0 * @scale }
}
