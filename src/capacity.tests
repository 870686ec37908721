// A search that began to seat fewer would keep every rule, so these hold it to what it has
// achieved.
import ./rooms { Room }
import ./rules { measured_plan }

// The most that has been seated in each crowded room under today's rules, by its seed. Raise a
// number when the search does better. Where it's 0, no walkway joins the kitchen to an exit.
const records: List<Int> = [
  156, 72, 144, 152, 104, 56, 96, 48, 110, 54, 154, 90, 0, 136, 290, 92, 300, 72, 92, 88, 300, 78,
  46, 132, 168, 132, 220, 0, 90, 146, 176, 204, 132, 130, 72, 50, 106, 120, 0, 164,
]

test "a crowded room keeps the rules, and seats as many as it ever has" {
  set_time_limit(300s)
  seed = each(0..records.size)
  expect measured_plan(Room.crowded(seed)).chairs.sum() >= records[seed]
}
