import ../reading/chat { read_chat }

const five_people = "9:00 Ann\n9:01 Bob\n9:02 Cy\n9:03 Di\n9:04 Ed\n9:05 Di\n9:06 Bob\n9:07 Di"

test "everyone has a desk if there's room" {
  office = Office(read_chat(five_people), [0, 1, 2, 3, 4], Area { width: 900.0, height: 500.0 })
  expect office.desks.map(desk => desk.label) == ["Ann", "Bob", "Cy", "Di", "Ed"]
  expect office.seats.map((_, seat) => seat) == [0, 1, 2, 3, 4]
  expect office.rod(2).x == 450.0
}

test "the quietest people share a desk if there isn't" {
  office = Office(read_chat(five_people), [0, 1, 2, 3, 4], Area { width: 180.0, height: 500.0 })
  expect office.desks.map(desk => desk.label) == ["Bob", "Di", "3 others"]
  expect office.seats.map((_, seat) => seat) == [2, 0, 2, 1, 2]
}

test "someone who's muted has no desk, and the rest keep their colors" {
  office = Office(read_chat(five_people), [1, 2, 4], Area { width: 180.0, height: 500.0 })
  expect office.desks.map(desk => desk.label) == ["Bob", "Cy", "Ed"]
  expect office.desks.map(desk => desk.hue) == [hue_of(1), hue_of(2), hue_of(4)]
  expect office.seats.map((person, seat) => (person, seat)) == [(1, 0), (2, 1), (4, 2)]
}

test "nor are they counted among those who share one, however much they sent" {
  office = Office(read_chat(five_people), [0, 1, 2, 4], Area { width: 180.0, height: 500.0 })
  expect office.desks.map(desk => desk.label) == ["Ann", "Bob", "2 others"]
  expect office.seats.map((person, seat) => (person, seat)) == [(0, 0), (1, 1), (2, 2), (4, 2)]
}
