// Tries the arrangements, and makes a plan of the best. It's a heuristic: the plan always meets the
// rules, but a person with time to spare may find room for another table.
import parallel
import ./access { Access }
import ./draft { Draft, spread }
import ./event { Event }
import ./furniture { Table }
import ./lattice { Pattern, Spacing, Style }
import ./plan { Plan, Proposal, Walkways }
import ./routes

// Tables whose centres are this close in y are numbered as one row.
const row_tolerance = 1000

// How many guests the best arrangement of a pattern and a spacing could seat.
pub data Attempt { pattern: Pattern, spacing: Spacing, seated: Int }

// There's no chosen attempt if the plan has no tables.
pub data Outcome { plan: Plan, chosen: Attempt?, attempts: List<Attempt> }

data Arrangement {
  style: Style,
  first_kind: Size,
  tables: List<Table>,
  seated: Int,
  lattice_count: Int,
}

pub fn arrange(event: Event) -> Outcome {
  no_tables = Proposal { tables: [], to_kitchen: Walkways {}, to_exits: Walkways {} }
  empty_room = Access.of_empty_room(event)
    else return Outcome { plan: checked(event, no_tables), chosen: none, attempts: [] }

  // A more crowded spacing is only tried if it could seat more guests.
  var finalists = List<Arrangement>()
  for spacing in Spacing.all {
    finalists += best_of_each_pattern(event, empty_room, spacing)
    if finalists.any(each => each.seated == min(event.guests, event.seats_in_storage())) { break }
  }

  attempts = finalists.map(each => each.attempt())
  if finalists.min_by(each => each.rank(event)) is some(best) and best.seated > 0 {
    var access = copy empty_room
    access.add_each(event, in_reading_order(best.tables))
    plan = checked(event, routes.propose(event, access))
    return Outcome { plan, chosen: best.attempt(), attempts }
  }

  Outcome { plan: checked(event, no_tables), chosen: none, attempts }
}

fn checked(event: Event, proposal: Proposal) -> Plan {
  plan.accept(event, proposal) catch rule { panic("the search broke a rule: {rule}") }
}

fn Arrangement.new(event: Event, draft: Draft, first_kind: Size) -> Arrangement {
  Arrangement {
    style: draft.style,
    first_kind,
    tables: draft.access.tables,
    seated: min(draft.seats, event.guests),
    lattice_count: draft.lattice_count,
  }
}

fn Arrangement.attempt(self) -> Attempt {
  Attempt { pattern: @style.pattern, spacing: @style.spacing, seated: @seated }
}

// The arrangement with the least rank is the best. Straight rows are the easier to set out.
fn Arrangement.rank(self, event: Event) -> (Int, Int, Int, Int, Int, Int) {
  (
    -@seated,
    Int(@style.spacing),
    @first_kind,
    @lattice_count,
    Int(@style.pattern),
    spread(event, @tables),
  )
}

fn best_of_each_pattern(event: Event, empty_room: Access, spacing: Spacing) -> List<Arrangement> {
  var trials = List<(Style, Size)>()
  for pattern in Pattern.all {
    for runs_up in [false, true] {
      for kind, stored in event.storage {
        if stored.owned > 0 { trials.push((Style { pattern, spacing, runs_up }, kind)) }
      }
    }
  }

  tried = parallel.map(trials, ((style, kind)) => fill_room(event, empty_room, style, kind))
  Pattern.all.filter_map(pattern => {
    tried.filter(each => each.style.pattern == pattern).min_by(each => each.rank(event))
  })
}

// Sets out all that it can of the first kind, and then of the remaining kinds in their order.
fn fill_room(event: Event, empty_room: Access, style: Style, first_kind: Size) -> Arrangement {
  var draft = Draft { style, access: empty_room }
  kinds = List.filled_by(event.storage.size, kind => kind).sorted_by(kind => kind != first_kind)
  for kind in kinds { draft.fill_with(event, kind) }
  Arrangement(event, draft, first_kind)
}

// Row by row from the top, and from left to right.
fn in_reading_order(tables: [Table]) -> List<Table> {
  var rows = List<List<Table>>()
  for table in tables.sorted_by(table => -table.centre.y) {
    if rows.last() is not some(row) or row[0].centre.y - table.centre.y > row_tolerance {
      rows.push([])
    }

    rows[rows.size - 1].push(table)
  }

  rows.flat_map(row => row.sorted_by(table => table.centre.x))
}
