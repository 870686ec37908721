// The plan in words, for the coordinator. The drawing uses the same sentences.
import printf
import ./empty_room { Problem }
import ./event { Event, TableKind }
import ./plan { Plan }
import ./search { Attempt, Outcome }

// A length in metres, to the nearest centimetre.
pub fn metres(millimetres: Int) -> Text {
  require millimetres >= 0

  centimetres = (millimetres + 5) / 10
  "{centimetres / 100}.{(centimetres % 100).zero_pad(2)}"
}

// The verdict, and then how many tables are fixed, if any are.
pub fn headline(plan: Plan) -> List<Text> {
  fixed = plan.event.fixed.size
  if fixed == 0 { return [verdict(plan)] }
  [verdict(plan), "Fixed in place: {fixed.with_noun("table")}."]
}

fn verdict(plan: Plan) -> Text {
  guests = plan.event.guests.with_noun("guest")
  if plan.shortfall == 0 {
    return "Fits: {guests} at {plan.tables.size.with_noun("table")}."
  }

  "Short by {plan.shortfall.with_noun("seat")}: {plan.chairs.sum().with_commas()} of {guests} seated."
}

fn arrangement(attempt: Attempt) -> Text {
  "{attempt.pattern.name}, with {attempt.spacing.description}"
}

// How the tables are arranged, why any guests are left out, and which doors are no use.
pub fn remarks(outcome: Outcome) -> List<Text> {
  event = outcome.plan.event
  var remarks = List<Text>()
  if outcome.chosen is some(chosen) { remarks.push("The layout is {arrangement(chosen)}.") }

  in_storage = event.seats_in_storage()
  if in_storage < event.guests {
    remarks.push("The tables in storage only seat {in_storage.with_commas()}.")
  }

  doors = outcome.door_problems
  if not doors.has_way_out {
    remarks.push("No walkway {metres(event.walkway)} m wide joins the kitchen to an exit.")
  } else if outcome.plan.chairs.sum() < min(in_storage, event.guests) {
    remarks.push(
      if event.is_full {
        `No tables were added, since "full" is true.`
      } else {
        "No room was found for more tables."
      }
    )
  }

  if doors.kitchen is some(problem) { remarks.push("The kitchen door is {in_words(problem)}.") }
  for (index, problem) in doors.exits {
    // With no way out at all, it's already been said that the exits are cut off.
    if problem == :cut_off and not doors.has_way_out { continue }
    subject = if problem == :too_tight { "The way to exit" } else { "Exit" }
    remarks.push("{subject} {index + 1} is {in_words(problem)}, so it isn't counted.")
  }

  remarks
}

table in_words(problem: Problem) -> Str {
  :narrow     => "narrower than the walkway"
  :obstructed => "obstructed"
  :too_tight  => "too tight"
  :cut_off    => "cut off even in the empty room"
}

pub fn kind_name(kind: TableKind) -> Text {
  match kind.top {
    :round(diameter) => "round {metres(diameter)} m"
    :long(length, width) => "long {metres(length)} × {metres(width)} m"
  }
}

// What to fetch from storage: a count and a description for each line.
pub fn furniture(plan: Plan) -> List<(Int, Text)> {
  var lines = List<(Int, Text)>()
  for index, kind in plan.event.storage {
    used = plan.tables.count(table => table.kind == index)
    lines.push((used, "{kind_name(kind)}, for {kind.seats} (of {kind.owned} in storage)"))
  }

  lines.push((plan.chairs.sum(), if plan.chairs.sum() == 1 { "chair" } else { "chairs" }))
  lines
}

pub fn summary(outcome: Outcome) -> Text {
  title = printf.replace_control_chars(outcome.plan.event.title)
  var lines: List<Text> = [title]
  lines += headline(outcome.plan)
  lines += remarks(outcome)
  lines.push("\nFurniture")
  for (count, what) in furniture(outcome.plan) { lines.push(counted(count, what)) }
  if not outcome.attempts.is_empty() { lines.push("\nGuests seated by each layout that was tried") }
  for attempt in outcome.attempts { lines.push(counted(attempt.seated, arrangement(attempt))) }
  lines.join("\n") + "\n"
}

fn counted(count: Int, what: Str) -> Text { "{count.with_commas().pad_start(6)}  {what}" }

expect [0, 50, 1234, 1235, 20_000].map(metres) == ["0.00", "0.05", "1.23", "1.24", "20.00"]
