fn air_of(escaped: Int, rooms: [Int]) -> Air {
  Air.of([escaped] + rooms, escaped + rooms.sum()) else panic("a room holds less than nothing")
}

// The library's 26 and 3 fall short of 30, and 32 is too many.
expect not can_add_up(air_of(0, [12, 14, 6]), 3, 30)
expect can_add_up(air_of(0, [12, 14, 6]), 4, 30)

// It may take no room, or no breath. No room counts twice, and air that has escaped doesn't count.
expect can_add_up(air_of(0, [11]), 10, 10)
expect can_add_up(air_of(0, [4, 11, 6]), each(0, 3), 10)
expect not can_add_up(air_of(0, [5]), 4, 10)
expect not can_add_up(air_of(4, [6]), 3, 10)

type Puffs = Int where 0 <= it <= 15
type Rooms = List<Puffs> where it.size <= 7

test "the sums come out just when trying every choice of rooms and breath finds a way" (
  escaped: Puffs,
  rooms: Rooms,
  breath: Puffs,
) {
  var totals = Set<Int>()
  for choice in 0..1 << rooms.size {
    var chosen = 0
    for i, held in rooms { chosen += held * ((choice >> i) & 1) }
    for blown in 0..=breath { totals.add(chosen + blown) }
  }

  air = air_of(escaped, rooms.map(held => Int(held)))
  for wanted in -1..=121 { expect can_add_up(air, breath, wanted) == totals.has(wanted) }
}
