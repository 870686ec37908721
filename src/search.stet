// Tries the arrangements, and makes a plan of the best. It's a heuristic: the plan always meets the
// rules, but a person with time to spare may find room for another table.
import parallel
import ./access { Access }
import ./counts
import ./draft { Draft, spread }
import ./empty_room { DoorProblems }
import ./event { Event }
import ./furniture { Table }
import ./lattice { Pattern, Spacing, Style }
import ./plan { Plan, Proposal, Walkways }
import ./routes

// Tables whose centres are this close in y are numbered as one row.
const row_tolerance = 1000

// In a room with more floor than this, in square millimetres, smaller counts aren't tried.
const most_area_for_all_counts = 600 * 1000 * 1000

// How many guests the best arrangement of a pattern and a spacing could seat, including those at
// fixed tables.
pub data Attempt { pattern: Pattern, spacing: Spacing, seated: Int }

// There's no chosen attempt if no tables were added to the fixed ones.
pub data Outcome {
  plan: Plan,
  chosen: Attempt?,
  attempts: List<Attempt>,
  door_problems: DoorProblems,
}

data Arrangement {
  style: Style,
  first_kind: Size,
  added: List<Table>,
  seated: Int,
  lattice_count: Int,
}

pub fn arrange(event: Event) -> Outcome {
  claim result.plan.chairs.sum() + result.plan.shortfall == event.guests

  door_problems = empty_room.door_problems(event)
  no_tables = Proposal { tables: [], to_kitchen: Walkways {}, to_exits: Walkways {} }
  var access = Access.of_empty_room(event) else return Outcome {
    plan: checked(event, no_tables),
    chosen: none,
    attempts: [],
    door_problems,
  }

  access.add_all(event, event.fixed.map(fixed => fixed.table))
  finalists = best_of_each_layout(event, access)
  var chosen: Attempt? = none
  if finalists.min_by(each => each.rank(event)) is some(best) and not best.added.is_empty() {
    access.add_all(event, in_reading_order(best.added))
    chosen = best.attempt()
  }

  proposal = if access.tables.is_empty() { no_tables } else { routes.propose(event, access) }
  Outcome {
    plan: checked(event, proposal),
    chosen,
    attempts: finalists.map(each => each.attempt()),
    door_problems,
  }
}

// Whether `arrange` would add any table to the fixed ones.
pub fn would_add_tables(event: Event) -> Bool {
  var access = Access.of_empty_room(event) else return false
  access.add_all(event, event.fixed.map(fixed => fixed.table))
  best_of_each_layout(event, access).any(each => not each.added.is_empty())
}

fn checked(event: Event, proposal: Proposal) -> Plan {
  plan.accept(event, proposal) catch rule { panic("the search broke a rule: {rule}") }
}

fn Arrangement.new(event: Event, draft: Draft, first_kind: Size) -> Arrangement {
  Arrangement {
    style: draft.style,
    first_kind,
    added: draft.access.tables[event.fixed.size..],
    seated: min(draft.seats, event.guests),
    lattice_count: draft.lattice_count,
  }
}

fn Arrangement.attempt(self) -> Attempt {
  Attempt { pattern: @style.pattern, spacing: @style.spacing, seated: @seated }
}

// The arrangement with the least rank is the best. Straight rows are the easier to set out.
fn Arrangement.rank(self, event: Event) -> (Int, Int, Int, Int, Int, Int) {
  (
    -@seated,
    Int(@style.spacing),
    @first_kind,
    @lattice_count,
    Int(@style.pattern),
    spread(event, @added),
  )
}

// The best arrangement for each pattern and spacing that was tried. Nothing more is tried once
// every guest is seated or every table is set out. `start` has just the fixed tables.
fn best_of_each_layout(event: Event, start: Access) -> List<Arrangement> {
  if event.is_full { return [] }
  goal = min(event.guests, event.seats_in_storage())
  if not event.fixed.is_empty() and event.fixed_seats() >= goal { return [] }
  kinds = kinds_left(event)
  var finalists = List<Arrangement>()
  for spacing in Spacing.all {
    tried = parallel.map(
      in_each_style(spacing, kinds),
      ((style, kind)) => fill_room(event, start, style, kind),
    )
    for each in tried { keep_if_best(event, edit finalists, each) }
    if most_seated(finalists) == goal { return finalists }
  }

  // The room is full, but it may seat more if some tables stay in storage.
  if event.outline.twice_area() > 2 * most_area_for_all_counts { return finalists }
  for spacing in Spacing.all {
    to_beat = most_seated(finalists)
    if to_beat == goal { break }
    tried = parallel.map(in_each_style(spacing, pairs_of(kinds)), ((style, pair)) => {
      refill_room(event, start, style, pair, to_beat)
    })

    for each in tried {
      if each is some(better) { keep_if_best(event, edit finalists, better) }
    }
  }

  finalists
}

fn kinds_left(event: Event) -> List<Size> {
  List
    .filled_by(event.storage.size, kind => Size(kind))
    .filter(kind => event.left_in_storage(kind) > 0)
}

// Every two kinds in both orders, or the only kind by itself.
fn pairs_of(kinds: [Size]) -> List<List<Size>> {
  if kinds.size == 1 { return [copy kinds] }
  var pairs = List<List<Size>>()
  for first in kinds {
    for second in kinds {
      if first != second { pairs.push([first, second]) }
    }
  }

  pairs
}

fn in_each_style<T: Copy>(spacing: Spacing, choices: [T]) -> List<(Style, T)> {
  var trials = List<(Style, T)>()
  for pattern in Pattern.all {
    for runs_up in [false, true] {
      for choice in choices { trials.push((Style { pattern, spacing, runs_up }, choice)) }
    }
  }

  trials
}

fn keep_if_best(event: Event, edit finalists: List<Arrangement>, found: Arrangement) {
  rival = finalists.find_where(each => {
    each.style.pattern == found.style.pattern and each.style.spacing == found.style.spacing
  })

  match rival {
    none => finalists.push(found)
    some(at) => if found.rank(event) < finalists[at].rank(event) { finalists[at] = found }
  }
}

fn most_seated(finalists: [Arrangement]) -> Int { finalists.map(each => each.seated).max() else 0 }

// Sets out all that it can of the first kind, and then of the remaining kinds in their order.
fn fill_room(event: Event, start: Access, style: Style, first_kind: Size) -> Arrangement {
  var draft = Draft { style, access: start, seats: event.fixed_seats() }
  kinds = kinds_left(event).sorted_by(kind => kind != first_kind)
  for kind in kinds { draft.fill_with(event, kind) }
  Arrangement(event, draft, first_kind)
}

// Sets out the best counts of a pair of kinds, if they seat more than `to_beat`, and then puts any
// other kinds in the gaps.
fn refill_room(
  event: Event,
  start: Access,
  style: Style,
  pair: [Size],
  to_beat: Int,
) -> Arrangement? {
  unfilled = Draft { style, access: start, seats: event.fixed_seats() }
  var draft = try counts.best_filling(event, unfilled, pair, to_beat)
  for kind in kinds_left(event) {
    if not pair.has(kind) { draft.fill_with(event, kind) }
  }

  Arrangement(event, draft, draft.access.tables[event.fixed.size].kind)
}

// Row by row from the top, and from left to right.
fn in_reading_order(tables: [Table]) -> List<Table> {
  var rows = List<List<Table>>()
  for table in tables.sorted_by(table => -table.centre.y) {
    if rows.last() is not some(row) or row[0].centre.y - table.centre.y > row_tolerance {
      rows.push([])
    }

    rows[rows.size - 1].push(table)
  }

  rows.flat_map(row => row.sorted_by(table => table.centre.x))
}
