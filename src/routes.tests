import ./geometry { point }
import ./plan { Next }
import ./samples { event_with }

fn routed(event: Event, centres: [Point]) -> Proposal {
  var access = Access.of_empty_room(event) else panic("the empty room has a way through")
  access.add_each(event, centres.map(centre => Table { kind: 0, centre }))
  propose(event, access)
}

fn door_for(ways: Walkways, table: Int) -> Next {
  var waypoint = ways.waypoints[ways.stops[table]]
  while waypoint.next is :waypoint(next) { waypoint = ways.waypoints[next] }
  waypoint.next
}

test "paths go around a pillar and the dance floor, and meet the rules" {
  event = event_with([
    ("pillars", `[{"at": [2.5, 4], "diameter": 0.6}]`),
    ("dance_floor", `{"at": [5.5, 5], "size": [2, 6]}`),
  ])

  proposal = routed(event, [point(8600, 6400)])
  expect plan.accept(event, proposal).tables.size == 1
  expect proposal.to_kitchen.waypoints.any(waypoint => waypoint.at.y < 2000)
  expect proposal.to_kitchen.waypoints.size < 15
}

test "each table's way out is by its nearest exit that's wide enough" {
  exits = `[{"at": [2, 8], "width": 0.7}, {"at": [12, 6], "width": 1}, {"at": [1, 0], "width": 1}]`
  event = event_with([("exits", exits)])
  proposal = routed(event, [point(4200, 6000), point(10_000, 1600)])
  expect plan.accept(event, proposal).tables.size == 2
  expect door_for(proposal.to_exits, 0) == :door(2, 0)
  expect door_for(proposal.to_exits, 1) == :door(1, 0)
}
