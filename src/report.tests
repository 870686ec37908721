import ./rooms { Room }
import ./search

test "a plan that's marked full reports no search, and keeps its other remarks" (
  room: Room,
  seed: u8?,
) {
  event = if seed is some(n) { rooms.with_some_fixed(room.event(), n) } else { room.event() }
  outcome = search.arrange(Event { ..event, is_full: true })
  expect outcome.plan.tables.size == event.fixed.size
  expect not summary(outcome).contains("layout")

  // These would be said of the same plan, had a search found nothing to add.
  var searched = copy outcome
  searched.plan = plan_for(event, outcome.plan)
  expect remarks(outcome) == remarks(searched).map(remark => {
    remark.replace(
      "No room was found for more tables",
      `No tables were added, since "full" is true`,
    )
  })
}

// The same tables and paths, as a plan for another event.
fn plan_for(event: Event, given: Plan) -> Plan {
  Plan { tables, to_kitchen, to_exits, thoroughfares, lanes, .. } = given
  plan.accept(event, plan.Proposal { tables, to_kitchen, to_exits, thoroughfares, lanes })
}
