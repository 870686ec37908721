import ./event { FixedTable }
import ./geometry { Bounds, disc }
import ./refusals
import ./report
import ./rooms { Facing }
import ./rules { measured_plan_for }
import ./samples { event_with }
import ./search

fn can_leave_kitchen(name: Str, value: Str) -> Bool {
  event = event_with([(name, value)])
  can_pass(event.walkway, event.kitchen, 0, event.obstacles())
}

test "a door can be passed if it's as wide as the walkway, and nothing is in the way" {
  expect can_leave_kitchen("walkway", "1.2")
  expect not can_leave_kitchen("walkway", "1.21")
  expect can_leave_kitchen("pillars", `[{"at": [0, 4.55], "size": [0.2, 0.2]}]`)
  expect not can_leave_kitchen("pillars", `[{"at": [0, 4.54], "size": [0.2, 0.2]}]`)
}

// In the rooms below, the walkway runs straight in from a door, with little or nothing to spare.
// Lengths are in centimetres.
type Width = Int where 50 <= it <= 150
type Spare = Int where 0 <= it <= 5
type Depth = Int where 1 <= it <= 900
type Shift = Int where 0 <= it <= 9

// A recess is tight all the way. Otherwise the passage and its door are 53 cm wider, and only its
// mouth is tight.
type Neck = recess | piers | posts
type Purpose = exit | kitchen | both

// The door is at the end of a passage, which leaves the top wall of a room that's 12 m square.
data StraightWay {
  walkway: Width,
  spare: Spare,
  depth: Depth,
  shift: Shift,
  neck: Neck,
  facing: Facing,
}

fn StraightWay.event(self, purpose: Purpose) -> Event {
  left = 5000 + 10 * @shift
  right = left + 10 * (@walkway + @spare)
  (low, high) = if @neck == :recess { (left, right) } else { (left - 400, right + 130) }
  end = 12_000 + 10 * @depth + if @neck == :recess { 0 } else { 400 }
  passage = [(high, 12_000), (high, end), (low, end), (low, 12_000)]
  at_the_end = (((low + high) / 2, end), high - low)
  west = ((0, 2000), 1600)
  east = ((12_000, 2000), 1600)
  var event = @facing.event(
    [(0, 0), (12_000, 0), (12_000, 12_000)] + passage + [(0, 12_000)],
    match purpose {
      :exit => [west, east, at_the_end]
      :kitchen => [at_the_end, east]
      :both => [at_the_end, at_the_end]
    },
  )

  event.walkway = 10 * @walkway
  event.pillars = match @neck {
    :recess => []
    :piers => [(low, left), (right, high)].map(((from, to)) => {
      Bounds.of([@facing.place(from, 12_000), @facing.place(to, 12_400)]).shape()
    })
    :posts => [left - 200, right + 200].map(x => disc(@facing.place(x, 12_200), 200))
  }

  event
}

test "a door counts if the walkway runs straight in from it, and no table may stand in the way" (
  way: StraightWay,
  purpose: Purpose,
) {
  set_time_limit(120s)
  event = way.event(purpose)
  plan = measured_plan_for(event)
  expect plan.shortfall == 0
  expect not report.remarks(search.arrange(event)).any(remark => remark.contains("xit"))

  // This table has its bare edge 30 cm from the mouth, or else 2 m.
  for (y, is_refused) in [(11_300, true), (9600, false)] {
    table = way.facing.head_table(5450, y)
    expect (refusals.first(Event { ..event, fixed: [FixedTable { table }] }) is not none)
      == is_refused
  }
}

test "a passage that's a centimetre narrower than the walkway doesn't count" (way: StraightWay) {
  event = Event { ..way.event(:exit), walkway: 10 * (way.walkway + way.spare + 1) }
  expect report.remarks(search.arrange(event)).any(remark => remark.contains("xit 2"))
}
