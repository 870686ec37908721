// Decides how many chairs to set at each table.

// Fills every seat if there are guests enough. Otherwise the spare chairs come off the fullest
// tables one by one, so that nobody is left to sit alone at the last table. No table goes below its
// `fewest`, so there have to be guests enough for those.
pub fn share_out(seats: [Size], fewest: [Size], guests: Size) -> List<Size> {
  require fewest.size == seats.size and every i in 0..seats.size { fewest[i] <= seats[i] }
  claim result.sum() == min(guests, seats.sum())
  claim result.size == seats.size
    and every i in 0..seats.size { fewest[i] <= result[i] <= seats[i] }
  claim if guests >= seats.sum() { result == seats }

  var chairs = copy seats, total = seats.sum()
  while total > guests {
    fullest = fullest_with_spare(chairs, fewest) else panic("there's a spare chair")
    chairs[fullest] -= 1
    total -= 1
  }

  chairs
}

// Of equally full tables, the last gives up a chair.
fn fullest_with_spare(chairs: [Size], fewest: [Size]) -> Size? {
  require fewest.size == chairs.size
  claim match result {
    some(at) => at < chairs.size and chairs[at] > fewest[at]
    none => every i in 0..chairs.size { chairs[i] <= fewest[i] }
  }

  var fullest: Size? = none
  for index, count in chairs {
    if count > fewest[index] and (fullest is not some(at) or count >= chairs[at]) {
      fullest = index
    }
  }

  fullest
}

expect share_out([10, 10, 10], [1, 1, 1], 21) == [7, 7, 7]
expect share_out([10, 10, 6], [1, 1, 1], 23) == [9, 8, 6]
expect share_out([10, 10, 6], [1, 10, 1], 17) == [4, 10, 3]
expect share_out([10, 6], [1, 1], 40) == [10, 6]
expect share_out([], [], 40) == []

// The work is the tables times the spare chairs. A plan has under 100 spare, but here most are.
type TableSizes = List<u8> where it.size <= 300

test "no table is left empty while there's a guest for each" (sizes: TableSizes, extra: u8) {
  seats = sizes.map(size => Size(Int(size) + 1))
  expect share_out(seats, List.filled(seats.size, Size(1)), seats.size + extra)
    .all(chairs => chairs >= 1)
}
