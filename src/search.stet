// Tries the arrangements, and makes a plan of the best. It's a heuristic: the plan always meets the
// rules, but a person with time to spare may find room for another table.
import parallel
import ./access { Access }
import ./event { Event }
import ./furniture { Table, elbow_room }
import ./geometry { Point }
import ./lattice { Keepout, Pattern, Spacing, Style }
import ./plan { Plan, Proposal, Walkways }
import ./routes

// Tables whose centres are this close in y are numbered as one row.
const row_tolerance = 1000

// How many guests the best arrangement of a pattern and a spacing could seat.
pub data Attempt { pattern: Pattern, spacing: Spacing, seated: Int }

// There's no chosen attempt if the plan has no tables.
pub data Outcome { plan: Plan, chosen: Attempt?, attempts: List<Attempt> }

// `lattice_count` is how many lattices it was pieced together from. With fewer, it looks tidier.
data Arrangement {
  style: Style,
  first_kind: Size,
  tables: List<Table>,
  seated: Int,
  lattice_count: Int,
}

pub fn arrange(event: Event) -> Outcome {
  no_tables = Proposal { tables: [], to_kitchen: Walkways {}, to_exits: Walkways {} }
  empty_room = Access.of_empty_room(event)
    else return Outcome { plan: checked(event, no_tables), chosen: none, attempts: [] }

  // A more crowded spacing is only tried if it could seat more guests.
  var finalists = List<Arrangement>()
  for spacing in Spacing.all {
    finalists += best_of_each_pattern(event, empty_room, spacing)
    if finalists.any(each => each.seated == min(event.guests, event.seats_in_storage())) { break }
  }

  attempts = finalists.map(each => each.attempt())
  if finalists.min_by(each => each.rank(event)) is some(best) and best.seated > 0 {
    var access = copy empty_room
    access.add_each(event, in_reading_order(best.tables))
    plan = checked(event, routes.propose(event, access))
    return Outcome { plan, chosen: best.attempt(), attempts }
  }

  Outcome { plan: checked(event, no_tables), chosen: none, attempts }
}

fn checked(event: Event, proposal: Proposal) -> Plan {
  plan.accept(event, proposal) catch rule { panic("the search broke a rule: {rule}") }
}

fn Arrangement.attempt(self) -> Attempt {
  Attempt { pattern: @style.pattern, spacing: @style.spacing, seated: @seated }
}

// The arrangement with the least rank is the best. Straight rows are the easier to set out.
fn Arrangement.rank(self, event: Event) -> (Int, Int, Int, Int, Int, Int) {
  (
    -@seated,
    Int(@style.spacing),
    @first_kind,
    @lattice_count,
    Int(@style.pattern),
    spread(event, @tables),
  )
}

fn best_of_each_pattern(event: Event, empty_room: Access, spacing: Spacing) -> List<Arrangement> {
  var trials = List<(Style, Size)>()
  for pattern in Pattern.all {
    for runs_up in [false, true] {
      for kind, stored in event.storage {
        if stored.owned > 0 { trials.push((Style { pattern, spacing, runs_up }, kind)) }
      }
    }
  }

  tried = parallel.map(trials, ((style, kind)) => fill_room(event, empty_room, style, kind))
  Pattern.all.filter_map(pattern => {
    tried.filter(each => each.style.pattern == pattern).min_by(each => each.rank(event))
  })
}

// Lays a lattice of the first kind, then others of that kind in the gaps that are left, and then
// does the same with the remaining kinds, until every guest has a seat.
fn fill_room(event: Event, empty_room: Access, style: Style, first_kind: Size) -> Arrangement {
  var access = copy empty_room, seats = 0, lattice_count = 0
  kinds = List.filled_by(event.storage.size, kind => kind).sorted_by(kind => kind != first_kind)
  for kind in kinds {
    stored = event.storage[kind]
    var left = Int(stored.owned)
    while seats < event.guests and left > 0 {
      // The guest count only decides when to stop, and how the last lattice looks. If it steered
      // the choice, a room that seats 40 of 50 guests might not seat 40 of 40.
      var tables = best_lattice(event, access, style, kind, left)
      if tables.is_empty() { break }
      needed = (event.guests - seats).ceil_div(stored.seats)
      if tables.size > needed {
        gathered = best_lattice(event, access, style, kind, needed)
        tables = if gathered.size == needed {
          gathered
        } else {
          most_central(event, tables, needed)
        }
      }

      access.add_each(event, tables)
      left -= tables.size
      seats += tables.size * stored.seats
      lattice_count += 1
    }
  }

  seated = min(seats, event.guests)
  Arrangement { style, first_kind, tables: access.tables, seated, lattice_count }
}

// As many as possible of the `wanted` tables, all on one lattice, that can be added together.
fn best_lattice(
  event: Event,
  access: Access,
  style: Style,
  kind: Size,
  wanted: Int,
) -> List<Table> {
  gap = style.spacing.least_gap(event)
  keepouts = event.no_table_zones().map(shape => Keepout { shape, gap: elbow_room })
    + access.tables.map(table => Keepout { shape: table.zone(event), gap })

  // Testing walkways is the slow part, so it's done for just the best offset along the rows.
  var candidates = List<List<Table>>()
  for each in lattice.lattices(event, style, kind) {
    for placements in each.placements(event, keepouts) {
      if placements.min_by(places => promise(event, style, places, wanted)) is some(places) {
        candidates.push(places)
      }
    }
  }

  var best = List<Table>()
  for places in candidates.sorted_by(places => promise(event, style, places, wanted)) {
    if min(places.size, wanted) <= best.size { break }

    // Filling from the back leaves a gap in any row that would shut off those behind it.
    var trial = copy access
    trial.add_each(
      event,
      places.sorted_by(table => -table.centre.distance_to(event.kitchen.centre)),
    )
    tables = most_central(event, trial.tables[access.tables.size..], wanted)
    if tables.size > best.size { best = tables }
  }

  best
}

// Ranks a placement before its walkways are tested, with the best first. A crowded one will lose
// some places to them, so there it's good to have more than are wanted.
fn promise(event: Event, style: Style, places: [Table], wanted: Int) -> (Int, Int) {
  useful = if style.spacing == :roomy { min(places.size, wanted) } else { places.size }
  (-useful, spread(event, most_central(event, places, wanted)))
}

// Tables gather around the dance floor, or else the middle of the room.
fn focus(event: Event) -> Point {
  (event.dance_floor.map(floor => floor.bounds()) else event.outline.bounds()).centre()
}

fn most_central(event: Event, tables: [Table], count: Int) -> List<Table> {
  centre = focus(event)
  copy tables.sorted_by(table => table.centre.distance_to(centre)).first_items(count)
}

fn spread(event: Event, tables: [Table]) -> Int {
  centre = focus(event)
  tables.sum(table => table.centre.minus(centre).dot(table.centre.minus(centre)))
}

// Row by row from the top, and from left to right.
fn in_reading_order(tables: [Table]) -> List<Table> {
  var rows = List<List<Table>>()
  for table in tables.sorted_by(table => -table.centre.y) {
    if rows.last() is not some(row) or row[0].centre.y - table.centre.y > row_tolerance {
      rows.push([])
    }

    rows[rows.size - 1].push(table)
  }

  rows.flat_map(row => row.sorted_by(table => table.centre.x))
}
