// Writes a plan back as an event file, in which all of its tables are fixed.
import json { RawJson }
import ./event { Event, FixedTable }
import ./furniture { side_name }
import ./plan { Plan }
import ./report { metres }
import ./search

// `source` is the file that the plan's event was read from. The plan may be for another number of
// guests, which is then the one that's saved. The other fields stay as they were written.
pub fn file(source: [u8], plan: Plan) -> Text {
  given = json.decode<Map<Text, RawJson>>(source) catch e {
    panic("the event was read before: {e}")
  }

  var fields = Map.of_pairs(given.map((name, value) => (name, copy value.text())))
  entries = List.filled_by(plan.tables.size, index => "\n    {entry(plan, index)}")
  fields["guests"] = "{plan.event.guests}"
  fields["fixed"] = "[{entries.join(",")}\n  ]"
  if would_grow(plan) { fields["full"] = "true" }
  "\{\n" + fields.map((name, value) => "  {json.quote(name)}: {value}").join(",\n") + "\n}\n"
}

// After a shortfall, a second search may fit a table of another layout among those of the first.
// A saved plan has to give the same tables again, so its file then says that the room is full.
fn would_grow(plan: Plan) -> Bool {
  if plan.shortfall == 0 { return false }
  added = plan.tables[plan.event.fixed.size..].map(table => FixedTable { table })
  search.would_add_tables(Event { ..plan.event, fixed: plan.event.fixed + added })
}

// Every centre is on whole centimetres, so nothing is rounded.
fn entry(plan: Plan, index: Size) -> Text {
  table = plan.tables[index]
  var fields: List<Text> = [
    "\"kind\": {table.kind + 1}",
    "\"at\": [{metres(table.centre.x)}, {metres(table.centre.y)}]",
  ]

  if table.is_turned { fields.push(`"turned": true`) }
  if side_name(table.sides, table.is_turned) is some(side) { fields.push("\"side\": \"{side}\"") }
  if plan.event.given_chairs(index) is some(chairs) { fields.push("\"chairs\": {chairs}") }
  if plan.event.given_name(index) is some(name) { fields.push("\"name\": {json.quote(name)}") }
  "\{{fields.join(", ")}}"
}
