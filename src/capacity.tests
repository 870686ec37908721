// A search that began to seat fewer would keep every rule, so these hold it to what it has
// achieved.
import ./rooms { Room }
import ./rules { measured_plan }

// The most that has been seated in each crowded room, by its seed. Raise a number when the search
// does better. Where it's 0, no walkway joins the kitchen to an exit.
const records: List<Int> = [
  180, 72, 144, 192, 104, 56, 96, 48, 130, 54, 164, 90, 0, 136, 296, 92, 300, 80, 106, 88, 300, 88,
  46, 148, 190, 156, 224, 0, 90, 152, 200, 210, 128, 140, 72, 58, 106, 140, 0, 170,
]

test "a crowded room keeps the rules, and seats as many as it ever has" {
  set_time_limit(300s)
  seed = each(0..records.size)
  expect measured_plan(Room.crowded(seed)).chairs.sum() >= records[seed]
}
