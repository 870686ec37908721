// A plan keeps the coordinator's fixed tables just as they were given.
part of plan

spec fn begins_with_fixed(event: Event, tables: [Table]) -> Bool {
  event.fixed.size <= tables.size and every i, table in tables {
    if i < event.fixed.size { table == event.fixed[i].table } else { table.sides == :both }
  }
}

fn keeps_fixed(event: Event, tables: [Table]) -> Bool {
  claim result == begins_with_fixed(event, tables)

  for index, table in tables {
    is_right = if event.fixed.get(index) is some(fixed) {
      table == fixed.table
    } else {
      table.sides == :both
    }

    if not is_right { return false }
  }

  event.fixed.size <= tables.size
}
