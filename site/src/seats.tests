test "twelve fans sit in a crowd of thousands" {
  expect all_seats().size == 3024
  expect all_seats().count(seat => seat.is_fan()) == 12
}

test "each seat has its own place in the list" {
  for index, seat in all_seats() { expect seat.index() == index }
}

test "the ring has no seam" {
  expect offset(215, 1) == 2 and offset(1, 215) == -2
  expect Seat { column: 0, row: 6 }.neighbors().has(Seat { column: 214, row: 8 })
}

test "a spectator sees two seats each way, and fewer at the front and the back" {
  expect Seat { column: 50, row: 6 }.neighbors().size == 24
  expect Seat { column: 50, row: 0 }.neighbors().size == 14
  expect Seat { column: 50, row: 12 }.neighbors().size == 19
}

test "the fans all see the same 44 seats, and none of their own" {
  for fan in all_seats().filter(seat => seat.is_fan()) {
    expect fan.neighbors() == captain.neighbors()
  }

  expect captain.neighbors().size == 44
  expect not captain.neighbors().any(seat => seat.is_fan())
}

test "nobody is counted twice as a neighbor" {
  for seat in all_seats() {
    expect Set.of(seat.neighbors()).size == seat.neighbors().size
  }
}
