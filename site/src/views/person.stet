// A person's name, in the color that they have on the canvas.
import ../scene/seating { hue_of }
import ../station

pub view Person(person: Int) {
  <b style.color="hsl({hue_of(person)} 85% 74%)">{station.chat.people.get(person) else ""}</b>
}
