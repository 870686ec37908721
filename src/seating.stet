// Decides how many chairs to set at each table.

// Fills every seat if there are guests enough. Otherwise the spare chairs come off the fullest
// tables one by one, so that nobody is left to sit alone at the last table.
pub fn share_out(seats: [Size], guests: Size) -> List<Size> {
  claim result.sum() == min(guests, seats.sum())
  claim result.size == seats.size and every i in 0..seats.size { result[i] <= seats[i] }
  claim if guests >= seats.sum() { result == seats }

  // No table is left empty while there's a guest for each.
  claim if seats.size <= guests and every count in seats { count >= 1 } {
    every count in result { count >= 1 }
  }

  var chairs = copy seats, total = seats.sum()
  while total > guests {
    // The list is reversed so that, of equally full tables, the last gives up a chair.
    from_end = chairs.reversed().find_max_by(count => count) else panic("there's a spare chair")
    chairs[chairs.size - 1 - from_end] -= 1
    total -= 1
  }

  chairs
}

expect share_out([10, 10, 10], 21) == [7, 7, 7]
expect share_out([10, 10, 6], 23) == [9, 8, 6]
expect share_out([10, 6], 40) == [10, 6]
expect share_out([], 40) == []

// The work is the tables times the spare chairs. A plan has under 100 spare, but here most are.
type TableSizes = List<u8> where it.size <= 300

test "no table is left empty while there's a guest for each" (sizes: TableSizes, extra: u8) {
  seats = sizes.map(size => Size(Int(size) + 1))
  expect share_out(seats, seats.size + extra).all(chairs => chairs >= 1)
}
