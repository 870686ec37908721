// The rules that an arrangement has to meet. The search only proposes tables and paths, and
// nothing is reported or drawn until `accept` has made a Plan of them.
//
// The claims on Plan are all that's promised. Each part defines the terms of some of them, as spec
// functions, and has the checks that are proved to meet those.
part plan/fixed, plan/clearance, plan/walkways, plan/thoroughfares, plan/lanes

import ./access { Access }
import ./empty_room { lanes_to_keep }
import ./event { Event }
import ./furniture { Table, elbow_room }
import ./geometry { Point, Shape, are_apart, keep_gap, line }
import ./lanes { Lane }
import ./outline { Door }
import ./reach { Doorway, can_pass, doorstep_of, half_width, is_clear_doorway }
import ./seating

// The tables are in the order of their numbers.
pub data Proposal {
  tables: List<Table>,
  to_kitchen: Walkways,
  to_exits: Walkways,
  // Paths to the kitchen that show that nothing is shut off, and aren't drawn. They have a stop for
  // each exit that can be reached in the empty room, and then one for the dance floor if it can be.
  thoroughfares: Walkways = Walkways {},
  // The same for each lane of the empty room, with a stop for each of its exits.
  lanes: List<Walkways> = [],
}

pub type Plan {
  pub readonly event: Event,
  pub readonly tables: List<Table>,
  pub readonly chairs: List<Size>,  // for each table
  pub readonly shortfall: Size,     // the guests who have no chair
  pub readonly to_kitchen: Walkways,
  pub readonly to_exits: Walkways,
  pub readonly thoroughfares: Walkways,
  pub readonly lanes: List<Walkways>,
}
  // Every guest has a chair or is in the shortfall, and no chair is spare.
  claim @chairs.sum() + @shortfall == @event.guests
  // The hotel owns every table.
  claim every table in @tables { table.kind < @event.storage.size }
  claim every kind in 0..@event.storage.size {
    @tables.count(table => table.kind == kind) <= @event.storage[kind].owned
  }
  // Every table has a guest, and no more chairs than it seats.
  claim @chairs.size == @tables.size
  claim every i in 0..@tables.size { 1 <= @chairs[i] <= @tables[i].seats(@event) }
  // A guest only goes without a chair if every table is full, or has the chairs that it gives.
  claim if @shortfall > 0 {
    every i in 0..@tables.size {
      @chairs[i] == (@event.given_chairs(i) else @tables[i].seats(@event))
    }
  }
  // The fixed tables come first, exactly as given. Any others have chairs on both sides.
  claim begins_with_fixed(@event, @tables)
  claim @event.fixed.size <= @chairs.size and every i, fixed in @event.fixed {
    if fixed.chairs is some(given) { @chairs[i] == given }
  }
  // Every table and all of its chairs are in the room.
  claim every table in @tables { is_in_room(@event, table) }
  // The chairs are 6 cm from the walls, pillars, dance floor, door zones and other tables' chairs.
  claim all_stand_clear(@event, @tables)
  // Every stretch of every table connects to the kitchen and to an exit by a path of the required
  // width.
  claim all_connect(@event, @tables, @to_kitchen, [@event.kitchen])
  claim all_connect(@event, @tables, @to_exits, @event.exits)
  // Tables never shut off an exit, or the dance floor, that could be reached in the empty room.
  // - Finding which of them could be is only tested.
  claim @tables.is_empty() or all_stay_open(@event, @tables, @thoroughfares.waypoints)
  // That goes for a narrow exit too, whose path is as wide as its door, and for one that's hard
  // to reach, whose path is as wide as the walkway.
  // - If the empty room leaves it nothing to spare, its width past the walls and fixtures is only
  //   proved to within 6 cm.
  claim @tables.is_empty() or all_lanes_stay_open(@event, @tables, @lanes)

pub type BrokenRule =
  | not_in_storage
  | not_as_fixed
  | too_many_chairs
  | empty_table
  | not_clear
  | no_way_to_kitchen
  | no_way_out
  | shuts_off

pub fn accept(event: Event, proposal: Proposal) -> Plan {
  // A guest only goes without a chair if every table is full, or has the chairs that it gives.
  claim if succeeds {
    result.chairs.sum() == min(event.guests, most_chairs(event, proposal.tables).sum())
  }

  claim if succeeds {
    identical(result.event, event) and result.tables == proposal.tables
  }

  tables = proposal.tables
  if tables.any(table => table.kind >= event.storage.size) { fail BrokenRule.not_in_storage }
  for kind, stored in event.storage {
    if tables.count(table => table.kind == kind) > stored.owned { fail BrokenRule.not_in_storage }
  }

  if not keeps_fixed(event, tables) { fail BrokenRule.not_as_fixed }
  if event.fixed.any(fixed => fixed.chairs is some(given) and given > fixed.table.seats(event)) {
    fail BrokenRule.too_many_chairs
  }

  fewest = List.filled_by(tables.size, index => Size(event.given_chairs(index) else 1))
  if fewest.sum() > event.guests { fail BrokenRule.empty_table }
  if not are_all_clear(event, tables) { fail BrokenRule.not_clear }
  if not serves_every_table(event, tables, proposal.to_kitchen, [event.kitchen]) {
    fail BrokenRule.no_way_to_kitchen
  }

  if not serves_every_table(event, tables, proposal.to_exits, event.exits) {
    fail BrokenRule.no_way_out
  }

  if not tables.is_empty() and not leaves_all_open(event, tables, proposal.thoroughfares) {
    fail BrokenRule.shuts_off
  }

  if not tables.is_empty() and not leaves_lanes_open(event, tables, proposal.lanes) {
    fail BrokenRule.shuts_off
  }

  chairs = seating.share_out(most_chairs(event, tables), fewest, event.guests)
  Plan {
    event,
    tables,
    chairs,
    shortfall: event.guests - chairs.sum(),
    to_kitchen: proposal.to_kitchen,
    to_exits: proposal.to_exits,
    thoroughfares: proposal.thoroughfares,
    lanes: proposal.lanes,
  }
}

fn most_chairs(event: Event, tables: [Table]) -> List<Size> {
  List.filled_by(tables.size, i => Size(event.given_chairs(i) else tables[i].seats(event)))
}
