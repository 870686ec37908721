// Says why a fixed table can't be in the plan, since it's never moved or dropped.
import ./access { Access }
import ./event { Event }
import ./furniture { Table, elbow_room }
import ./geometry { Shape, are_apart }

// `entry` is an index into the event's fixed tables.
pub data Refusal { entry: Size, reason: Text }

// The first fixed table that breaks a rule, together with those before it.
pub fn first(event: Event) -> Refusal? {
  tables = event.fixed.map(fixed => fixed.table)
  unclear = first_unclear(event, tables)

  // Walkways can only be sought among tables that stand clear.
  clear = tables[..(unclear?.entry else tables.size)]
  found = [
    first_over_stock(event),
    unclear,
    first_to_cut_off(event, clear),
    first_without_guests(event),
  ]
  found.filter_map(refusal => refusal).min_by(refusal => refusal.entry)
}

fn first_over_stock(event: Event) -> Refusal? {
  var used = List.filled(event.storage.size, 0)
  for entry, fixed in event.fixed {
    kind = fixed.table.kind
    owned = event.storage[kind].owned
    used[kind] += 1
    if used[kind] > owned {
      return Refusal {
        entry,
        reason: "exceeds the stock of kind {kind + 1}, which has {owned} in storage",
      }
    }
  }

  none
}

fn first_without_guests(event: Event) -> Refusal? {
  var needed = 0
  for entry, fixed in event.fixed {
    needed += (fixed.chairs else 1)
    if needed > event.guests {
      counts = "the fixed tables so far need {needed}, and \"guests\" is {event.guests}"
      return Refusal { entry, reason: "needs more guests than are coming: {counts}" }
    }
  }

  none
}

fn first_unclear(event: Event, tables: [Table]) -> Refusal? {
  var taken = kept_clear(event)
  for entry, table in tables {
    if not event.outline.contains(table.centre) {
      return Refusal { entry, reason: "is outside the room" }
    }

    zone = table.zone(event)
    if taken.first_where(((other, _)) => not are_apart(zone, other, elbow_room))
        is some((_, name)) {
      return Refusal { entry, reason: "is too near {name}" }
    }

    taken.push((zone, table_name(entry)))
  }

  none
}

// The shapes of `Event.no_table_zones`, each with its name.
fn kept_clear(event: Event) -> List<(Shape, Text)> {
  var named = List<(Shape, Text)>()
  for wall in event.outline.walls() { named.push((wall, "a wall")) }
  for index, pillar in event.pillars { named.push((pillar, "a pillar (\"pillars[{index}]\")")) }
  if event.dance_floor is some(floor) { named.push((floor, "the dance floor")) }
  named.push((event.door_zone(event.kitchen), "the kitchen door"))
  for index, exit in event.exits { named.push((event.door_zone(exit), exit_name(index))) }
  named
}

fn first_to_cut_off(event: Event, tables: [Table]) -> Refusal? {
  if tables.is_empty() { return none }
  var access = Access.of_empty_room(event) else return Refusal {
    entry: 0,
    reason: "has no walkways, since none joins the kitchen to an exit even in the empty room",
  }

  reason: Text = match try access.add_until_cut_off(event, tables) {
    :itself => "has chairs with no walkways to the kitchen and an exit"
    :stretch(index) => "leaves {table_name(owner_of(event, tables, index))} without its walkways"
    :exit(index) => "shuts off {exit_name(index)}"
    :dance_floor => "shuts off the dance floor"
  }

  Refusal { entry: access.tables.size, reason }
}

// Which table has this one of all their stretches.
fn owner_of(event: Event, tables: [Table], stretch: Size) -> Size {
  var count = 0
  for index, table in tables {
    count += table.stretches(event).size
    if stretch < count { return index }
  }

  panic("every stretch has a table")
}

// These give both the number on the drawing and the place in the file.
fn table_name(index: Size) -> Text { "table {index + 1} (\"fixed[{index}]\")" }
fn exit_name(index: Size) -> Text { "exit {index + 1} (\"exits[{index}]\")" }
