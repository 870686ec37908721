// Every table and its pulled-out chairs are in the room, and 6 cm from everything else.
part of plan

spec fn clears_all(shape: Shape, others: [Shape], gap: Int) -> Bool {
  every other in others { keep_gap(shape, other, gap) }
}

fn is_apart_from_all(shape: Shape, others: [Shape], gap: Int) -> Bool {
  claim if result { clears_all(shape, others, gap) }

  others.all(other => are_apart(shape, other, gap))
}

spec fn is_in_room(event: Event, table: Table) -> Bool {
  event.outline.encloses(table.centre.x, table.centre.y)
    and event.outline.encloses_all(table.zone(event))
}

spec fn all_stand_clear(event: Event, tables: [Table]) -> Bool {
  every i in 0..tables.size {
    clears_all(tables[i].zone(event), event.no_table_zones(), 60)
      and every j in 0..i { keep_gap(tables[i].zone(event), tables[j].zone(event), 60) }
  }
}

fn fits_empty_room(event: Event, table: Table, kept_clear: [Shape]) -> Bool {
  proved require event.is_listed_in(kept_clear)
  claim if result {
    is_in_room(event, table) and clears_all(table.zone(event), kept_clear, 60)
  }

  zone = table.zone(event)
  if not event.outline.contains(table.centre) { return false }
  if not is_apart_from_all(zone, kept_clear, elbow_room) { return false }
  proof outline.clear_shape_is_enclosed(event.outline, kept_clear, zone, table.centre)
  true
}

fn are_all_clear(event: Event, tables: [Table]) -> Bool {
  claim if result {
    every table in tables { is_in_room(event, table) }
  }

  claim if result { all_stand_clear(event, tables) }

  kept_clear = event.no_table_zones()
  zones = tables.map(table => table.zone(event))
  for index, zone in zones {
    if not fits_empty_room(event, tables[index], kept_clear) { return false }
    if not is_apart_from_all(zone, zones[..index], elbow_room) { return false }
  }

  true
}
