// The plan in words, for the coordinator. The drawing uses the same sentences.
import printf
import ./access { Access }
import ./event { Event, TableKind }
import ./lanes
import ./outline { Door }
import ./plan { Plan }
import ./reach { passable_places }
import ./search { Attempt, Outcome }

// A length in metres, to the nearest centimetre.
pub fn metres(millimetres: Int) -> Text {
  require millimetres >= 0

  centimetres = (millimetres + 5) / 10
  "{centimetres / 100}.{(centimetres % 100).zero_pad(2)}"
}

// The verdict, and then how many tables are fixed, if any are.
pub fn headline(plan: Plan) -> List<Text> {
  fixed = plan.event.fixed.size
  if fixed == 0 { return [verdict(plan)] }
  [verdict(plan), "Fixed in place: {fixed.with_noun("table")}."]
}

fn verdict(plan: Plan) -> Text {
  guests = plan.event.guests.with_noun("guest")
  if plan.shortfall == 0 {
    return "Fits: {guests} at {plan.tables.size.with_noun("table")}."
  }

  "Short by {plan.shortfall.with_noun("seat")}: {plan.chairs.sum().with_commas()} of {guests} seated."
}

fn arrangement(attempt: Attempt) -> Text {
  "{attempt.pattern.name}, with {attempt.spacing.description}"
}

// How the tables are arranged, why any guests are left out, and which doors are no use.
pub fn remarks(outcome: Outcome) -> List<Text> {
  event = outcome.plan.event
  var remarks = List<Text>()
  if outcome.chosen is some(chosen) { remarks.push("The layout is {arrangement(chosen)}.") }

  in_storage = event.seats_in_storage()
  if in_storage < event.guests {
    remarks.push("The tables in storage only seat {in_storage.with_commas()}.")
  }

  access = Access.of_empty_room(event)
  if access is none {
    remarks.push("No walkway {metres(event.walkway)} m wide joins the kitchen to an exit.")
  } else if outcome.plan.chairs.sum() < min(in_storage, event.guests) {
    remarks.push(
      if event.is_full {
        `No tables were added, since "full" is true.`
      } else {
        "No room was found for more tables."
      }
    )
  }

  if door_problem(event, event.kitchen) is some(problem) {
    remarks.push("The kitchen door {problem}.")
  }

  for index, exit in event.exits {
    if access is some(found) and found.exits.any(each => each.door == index) { continue }
    if lanes.is_too_tight(event, index, access?.kitchen) {
      remarks.push("The way to exit {index + 1} is too tight, so it isn't counted.")
    } else if door_problem(event, exit) is some(problem) {
      remarks.push("Exit {index + 1} {problem}, so it isn't counted.")
    } else if access is not none {
      remarks.push("Exit {index + 1} is cut off even in the empty room, so it isn't counted.")
    }
  }

  remarks
}

fn door_problem(event: Event, door: Door) -> Str? {
  if door.width < event.walkway { return "is narrower than the walkway" }
  if passable_places(event.walkway, door, event.obstacles()).is_empty() { return "is obstructed" }
  none
}

pub fn kind_name(kind: TableKind) -> Text {
  match kind.top {
    :round(diameter) => "round {metres(diameter)} m"
    :long(length, width) => "long {metres(length)} × {metres(width)} m"
  }
}

// What to fetch from storage: a count and a description for each line.
pub fn furniture(plan: Plan) -> List<(Int, Text)> {
  var lines = List<(Int, Text)>()
  for index, kind in plan.event.storage {
    used = plan.tables.count(table => table.kind == index)
    lines.push((used, "{kind_name(kind)}, for {kind.seats} (of {kind.owned} in storage)"))
  }

  lines.push((plan.chairs.sum(), if plan.chairs.sum() == 1 { "chair" } else { "chairs" }))
  lines
}

pub fn summary(outcome: Outcome) -> Text {
  title = printf.replace_control_chars(outcome.plan.event.title)
  var lines: List<Text> = [title]
  lines += headline(outcome.plan)
  lines += remarks(outcome)
  lines.push("\nFurniture")
  for (count, what) in furniture(outcome.plan) { lines.push(counted(count, what)) }
  if not outcome.attempts.is_empty() { lines.push("\nGuests seated by each layout that was tried") }
  for attempt in outcome.attempts { lines.push(counted(attempt.seated, arrangement(attempt))) }
  lines.join("\n") + "\n"
}

fn counted(count: Int, what: Str) -> Text { "{count.with_commas().pad_start(6)}  {what}" }

expect [0, 50, 1234, 1235, 20_000].map(metres) == ["0.00", "0.05", "1.23", "1.24", "20.00"]
