import ../reading/chat { read_chat }

const five_people = "9:00 Ann\n9:01 Bob\n9:02 Cy\n9:03 Di\n9:04 Ed\n9:05 Di\n9:06 Bob\n9:07 Di"

test "everyone has a desk if there's room" {
  office = Office(read_chat(five_people), Area { width: 900.0, height: 500.0 })
  expect office.desks.map(desk => desk.label) == ["Ann", "Bob", "Cy", "Di", "Ed"]
  expect office.seats == [0, 1, 2, 3, 4]
  expect office.rod(2).x == 450.0
}

test "the quietest people share a desk if there isn't" {
  office = Office(read_chat(five_people), Area { width: 180.0, height: 500.0 })
  expect office.desks.map(desk => desk.label) == ["Bob", "Di", "3 others"]
  expect office.seats == [2, 0, 2, 1, 2]
}
