// Writes a plan back as an event file, in which all of its tables are fixed.
import json { RawJson }
import ./furniture { side_name }
import ./plan { Plan }
import ./report { metres }

// `source` is the file that the plan's event was read from. Its other fields stay as they were
// written.
pub fn file(source: [u8], plan: Plan) -> Text {
  given = json.decode<Map<Text, RawJson>>(source) catch e {
    panic("the event was read before: {e}")
  }

  var fields = Map.of_pairs(given.map((name, value) => (name, copy value.text())))
  entries = List.filled_by(plan.tables.size, index => "\n    {entry(plan, index)}")
  fields["fixed"] = "[{entries.join(",")}\n  ]"
  "\{\n" + fields.map((name, value) => "  {json.quote(name)}: {value}").join(",\n") + "\n}\n"
}

// Every centre is on whole centimetres, so nothing is rounded.
fn entry(plan: Plan, index: Size) -> Text {
  table = plan.tables[index]
  var fields: List<Text> = [
    "\"kind\": {table.kind + 1}",
    "\"at\": [{metres(table.centre.x)}, {metres(table.centre.y)}]",
  ]

  if table.is_turned { fields.push(`"turned": true`) }
  if side_name(table.sides, table.is_turned) is some(side) { fields.push("\"side\": \"{side}\"") }
  if plan.event.given_chairs(index) is some(chairs) { fields.push("\"chairs\": {chairs}") }
  if plan.event.given_name(index) is some(name) { fields.push("\"name\": {json.quote(name)}") }
  "\{{fields.join(", ")}}"
}
