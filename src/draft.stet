// An arrangement in the making, which grows by one lattice of tables at a time.
import ./access { Access }
import ./event { Event }
import ./furniture { Table, elbow_room }
import ./geometry { Point }
import ./lattice { Keepout, Style }

// The access and the seats include the fixed tables. `lattice_count` is how many lattices the rest
// was pieced together from. With fewer, it looks tidier.
pub data Draft { style: Style, access: Access, seats: Int = 0, lattice_count: Int = 0 }

// Lays a lattice of this kind, and then others in the gaps that are left, until every guest has a
// seat, or the tables or the room run out.
pub fn Draft.fill_with(edit self, event: Event, kind: Size) {
  var left = event.left_in_storage(kind)
  while @seats < event.guests and left > 0 {
    var gaps = @gaps_for(event, kind)
    tables = @next_lattice(event, edit gaps, left)
    if tables.is_empty() { break }
    @add_lattice(event, tables)
    left -= tables.size
  }
}

pub fn Draft.add_lattice(edit self, event: Event, tables: [Table]) {
  @access.add_all(event, tables)
  @seats += tables.sum(table => table.seats(event))
  @lattice_count += 1
}

// Where a kind of table could go in one draft. It doesn't depend on how many are wanted, so the
// same gaps serve for any count.
pub type Gaps {
  kind: Size,
  placements: List<List<List<Table>>>,  // by offset across the rows, and then along them
  // the tables of a placement that keep their walkways
  tested: Map<List<Table>, List<Table>> = Map(),
}

pub fn Draft.gaps_for(self, event: Event, kind: Size) -> Gaps {
  gap = @style.spacing.least_gap(event)
  keepouts = event.no_table_zones().map(shape => Keepout { shape, gap: elbow_room })
    + @access.tables.map(table => Keepout { shape: table.zone(event), gap })

  lattices = lattice.lattices(event, @style, kind)
  Gaps { kind, placements: lattices.flat_map(each => each.placements(event, keepouts)) }
}

// The size of the largest placement. Every count from this one up gets the same next lattice.
pub fn Gaps.most_places(self) -> Int {
  var most = 0
  for at_one_offset in @placements {
    for places in at_one_offset { most = max(most, places.size) }
  }

  most
}

// The tables to add next, if `left` of their kind are still in storage.
pub fn Draft.next_lattice(self, event: Event, edit gaps: Gaps, left: Int) -> List<Table> {
  // The guest count only decides when to stop, and how the last lattice looks. If it steered the
  // choice, a room that seats 40 of 50 guests might not seat 40 of 40.
  tables = @best_lattice(event, edit gaps, left)
  needed = (event.guests - @seats).ceil_div(event.storage[gaps.kind].seats)
  if tables.size <= needed { return tables }
  gathered = @best_lattice(event, edit gaps, needed)
  if gathered.size == needed { gathered } else { most_central(event, tables, needed) }
}

// As many as possible of the `wanted` tables, all on one lattice, that can be added together.
fn Draft.best_lattice(self, event: Event, edit gaps: Gaps, wanted: Int) -> List<Table> {
  // Testing walkways is the slow part, so it's done for just the best offset along the rows.
  candidates = gaps.placements.filter_map(at_one_offset => {
    at_one_offset.min_by(places => promise(event, @style, places, wanted))
  })

  var best = List<Table>()
  for places in candidates.sorted_by(places => promise(event, @style, places, wanted)) {
    if min(places.size, wanted) <= best.size { break }
    served = gaps.tested.get_or_insert_by(places, () => @with_walkways(event, places))
    tables = most_central(event, served, wanted)
    if tables.size > best.size { best = tables }
  }

  best
}

// Those of the places that can be added together. Filling from the back leaves a gap in any row
// that would shut off those behind it.
fn Draft.with_walkways(self, event: Event, places: [Table]) -> List<Table> {
  var trial = copy @access
  trial.add_each(event, places.sorted_by(table => -table.centre.distance_to(event.kitchen.centre)))
  copy trial.tables[@access.tables.size..]
}

// Ranks a placement before its walkways are tested, with the best first. A crowded one will lose
// some places to them, so there it's good to have more than are wanted.
fn promise(event: Event, style: Style, places: [Table], wanted: Int) -> (Int, Int) {
  useful = if style.spacing == :roomy { min(places.size, wanted) } else { places.size }
  (-useful, spread(event, most_central(event, places, wanted)))
}

// Tables gather around the dance floor, or else the middle of the room.
fn focus(event: Event) -> Point {
  (event.dance_floor.map(floor => floor.bounds()) else event.outline.bounds()).centre()
}

fn most_central(event: Event, tables: [Table], count: Int) -> List<Table> {
  centre = focus(event)
  copy tables.sorted_by(table => table.centre.distance_to(centre)).first_items(count)
}

pub fn spread(event: Event, tables: [Table]) -> Int {
  centre = focus(event)
  tables.sum(table => table.centre.minus(centre).dot(table.centre.minus(centre)))
}
