# Banquet room setup plan

Says whether an event will fit in a function room, and draws the plan for the setup crew. It tries
straight and staggered arrangements of round and long tables, with every chair pulled out, and keeps
a walkway from each table to the kitchen and to an exit. At a long table, the walkway reaches every
stretch: each side with chairs is divided into the fewest equal stretches of at most 3 m.

    stet build
    tmp/main examples/wedding.json --out plan.svg

That prints the following, and saves a scale drawing with numbered tables, the walkways, each table's
distances from the walls, and the furniture count. Leave out `--out` for just the answer.

    Casamento de Inês e Tiago, Salão Atlântico
    Fits: 164 guests at 17 tables.
    The layout is staggered, with a walkway between all tables.

    Furniture
        14  round 1.80 m, for 10 (of 14 in storage)
         3  long 2.40 × 0.90 m, for 8 (of 6 in storage)
       164  chairs

    Guests seated by each layout that was tried
       164  straight, with a walkway between all tables
       164  staggered, with a walkway between all tables

The exit code is 0 if everyone is seated, 1 for a shortfall, 2 for bad input and 3 if the output
couldn't be written. With a shortfall, the best plan that was found is still drawn.
`--out /dev/stdout` prints the drawing, and sends the answer to standard error.

**Take care**
- `--out` replaces any file but the event that's being read, even one that holds another event. If you
  change an event on its way through a pipe, the file that it came from counts as another.
- A bar or a stage gets no walkway. It's given as a pillar, so tables may stand all around it. To keep
  floor clear in front of one, give it a larger size.
- Enter a slanted room with its main walls along x and y. Rows and long tables follow those axes, so
  the same room entered at a slant may seat far fewer.

A layout's name describes its main rows. A table that fills a gap may stand between two of them.

A tape is measured from the nearer wall, or from the opposite one if a pillar is in the way. A `*`
after the wall's name means that there's a pillar either way.

## Trying another guest count
    tmp/main examples/wedding.json --guests 180

That plans for 180 guests in place of the file's 164, and answers `Fits: 180 guests at 19 tables.`
The event file isn't changed, and still needs a valid `guests` of its own. The option may come before
or after the event. It takes a whole number from 1 to 10000, written without a separator, and
anything else is bad input.

The answer, the drawing and the exit code all go by that number. It has to be enough for any fixed
tables, and `--save` writes it as the saved plan's `guests`.

## The event file
It's JSON, like [examples/wedding.json](examples/wedding.json), and `-` reads it from standard input.
Lengths are in metres, with up to two decimals. A place is `[x, y]`, with x to the right and y up,
each from 0 to 200. Long tables are set parallel to those axes.

| Field | Meaning |
|-|-|
| `guests` | 1 to 10,000. |
| `outline` | The room's corners, in order around it. Walls may slant. |
| `kitchen`, `exits` | One door, and a list of them. A door has `at`, its middle, and `width`. |
| `tables` | The kinds in storage, the preferred one first. Each has `seats` (up to 100), `count`, and a `diameter` if it's round or a `size` of `[length, width]` if it's long. |
| `fixed` | Optional. Tables that you place yourself, as below. |
| `full` | Optional. If true, no tables are added to the fixed ones, and no layouts are tried or listed. `--save` may write it. |
| `pillars` | Optional. Each has `at`, its centre, and a `diameter` or a `size` of `[x, y]`. Give a stage or a bar as a pillar, which gets no walkway. |
| `dance_floor` | Optional, and given like a pillar. |
| `walkway` | The least width of a path, from 0.5 to 10. The default is 0.9. |
| `chair_depth` | How far a pulled-out chair reaches from the table, from 0.4 to 10. The default is 0.75. |
| `door_clearance` | How far in from a door the floor is kept clear. The default is 1.5. |
| `title` | Optional. |

## Fixed tables
    "fixed": [{"kind": 2, "at": [10.4, 15.4], "turned": true, "side": "left", "name": "Noivos"}]

| Field | Meaning |
|-|-|
| `kind` | Its place in `tables`, counting from 1. |
| `at` | The centre of its top. |
| `turned` | Optional, for a long table. If true, it runs along y. |
| `side` | Optional, for a long table: `top` or `bottom`, or if turned, `left` or `right`. Only that side has chairs and needs walkways, and it seats half of the kind's `seats`, rounded up. |
| `chairs` | Optional. Exactly that many guests sit there, from 1 to what it seats. |
| `name` | Optional, of 1 to 24 characters. It's shown at the table and in the schedule. A long one on a small table can call for a larger sheet. |

Fixed tables come out of storage, are numbered first, and are drawn in yellow with a heavy edge. If
more seats are needed, tables are added around them. The layout that's named is that of the added
tables, but the list of layouts counts all the guests.

A fixed table is never moved or dropped. If one breaks a rule that other tables keep, or there aren't
guests enough for it, the command names the first at fault, exits with 2 and writes nothing. Leave
aisles 6 cm wider than the walkway, since a tighter one may not be found.

## Keeping a plan
    tmp/main examples/wedding.json --save agreed.json

That writes the same event with every table of the plan in `fixed`, even after a shortfall. Run
unchanged, it gives the same tables, numbers and chairs. When late replies come, edit `guests` there
and run it: tables may be added, but none moves. Like `--out`, `--save` may be `/dev/stdout`, and may
not be the event file. The two can't name the same file.

After a shortfall, a second search can sometimes fit another table among the saved ones. The saved
file then also has `"full": true`, which keeps the plan as it was. Remove that to have tables added,
and whenever you change the room or the tables.

## Tight ways to a door
A door is open while a path of the walkway's width goes through any part of it. An exit or the
kitchen door counts if that width runs straight in from it, along x or y, to the open room. That
holds with nothing to spare, and at any depth, as with a 90 cm door that fills a recess.

Any other way to an exit that has the walkway's width, with under 6 cm to spare, is kept open too,
such as one around a bend. But that exit may not count as any table's way out, and the summary then
says "The way to exit 2 is too tight, so it isn't counted." A way that's up to 6 cm too narrow may be
treated alike. If that leaves no exit that counts, nobody is seated. That can also happen if the
kitchen's only way in is tight and isn't straight.

A fixed table that shuts off any of these exits is refused, even in a plan that was saved earlier.

## Exits that aren't protected
Tables may wall off two kinds of exit. The summary says of each that it isn't counted.
- One that's as wide as the walkway, but that only a narrower path reaches.
- One that's narrower than the walkway and is obstructed, by something that stands more than 3 cm
  into the step straight through it.

Nor is a path kept to a door of under 50 cm, or to a narrow one that has no path of its own width
even in the empty room.

## Spare tables
Give the true counts. Tables stay in storage if more guests can be seated without them. In a room
with up to 600 square metres of floor:
- With one or two kinds of table, raising either count never lowers the number seated.
- With more kinds, the plan seats at least as many as any two of them would alone, listed in the
  same order.

The floor is all that's inside the outline, including the pillars and the dance floor. Each entry in
`tables` is a kind, unless none is left once the fixed tables are taken out. The promise is about
what's left.

**The promise stops there.** In a larger room, the search sets out all that it can of one kind before
the next, and tries no smaller counts. With three or more kinds, it tries them for only two kinds at
a time. In both cases, understating a count may still seat more guests. One room of 30.01 by 20 m,
with 12 long tables, seats 420 with 34 round ones and 396 with 36.

## How far to trust it
**Proved**
- The plan's chairs and shortfall add up to the guest count, which is N with `--guests N`.
- No table has more chairs than it seats. There's a shortfall only if each of the plan's tables is
  full, or has the `chairs` that you gave it.
- A tape that would pass through a pillar, or touch one, is always noticed. Measuring it, choosing its
  wall and printing the `*` are only tested.

**Checked on every run,** by src/plan.stet. It's proved that no plan can be made without passing the
checks, and that a plan which passes them keeps these rules. The search isn't proved to pass them. If
it ever proposed a plan that failed, the command would stop with no plan.
- The plan begins with the fixed tables, in their order, each with its kind, place, direction, side
  and any `chairs`. All that follows holds for them too.
- No more tables of a kind are used than the hotel owns, and every table has a guest.
- Every table is in the room, and so are its pulled-out chairs, to the millimetre. They're at least
  6 cm from every wall and pillar, the dance floor, the clear floor at each door, and each other.
- Every round table, and every stretch of a long one, has a path to the kitchen and one to an exit.
  Each has the walkway's full width, past every wall, pillar and pulled-out chair and the dance floor,
  and through the door.
- Each of those paths comes nearer than 6 cm to the floor that the pulled-out chairs take up. That
  may be at just one corner, so it doesn't show that every guest has room to get out.
- A path of the walkway's width joins the kitchen to each exit, and to the dance floor, if the program
  found one in the empty room.
- The same goes for a narrow exit, with a path as wide as its door. That's an exit of at least 50 cm
  that's narrower than the walkway. The full width is proved wherever the path passes a table or its
  chairs. Between walls, pillars and the dance floor, the last 6 cm of it are only tested.
- It also goes for any other exit that isn't counted, if the program found a way to it. The walkway's
  full width is proved between two tables. Elsewhere, the last 6 cm of it are only tested.

**Where those proofs stop.** These parts are only tested.
- Reading `--guests` and the file, including the fixed tables, the shapes of the pillars and the dance
  floor, and where in which wall a door is.
- Choosing which fixed table to refuse, and why.
- Placing the clear floor in front of a door, and aiming a path straight through the door.
- Finding the paths in the empty room, to each exit and to the dance floor. The proofs don't protect
  one that's missed. The tests have recesses, piers, posts, bends and slants with nothing to spare
  on the way to an exit. The dance floor can be missed if the way to it has under 6 cm to spare.
- That the checks let a good plan through.

**Only tested**
- The drawing, its measurements, the printed summary, the messages and the exit code. That includes
  that no measurement or door's name is cut off or printed over, going by the widths of Helvetica.
- The search, on generated rooms whose plans are measured by separate geometry. It's a heuristic, so
  a shortfall means that it found no better plan, and not that there is none. It has to seat as many
  as a plain grid with a walkway around every table, and in 40 crowded rooms, as many as are on record.
  The same room, entered as its mirror image, may seat about a table more or fewer.
- That a saved plan is accepted, and gives the same tables, numbers and chairs.
- That the event file is never changed, with or without `--guests`.
- That a room seats the same number whatever the guest count.
- The promise about spare tables, on generated rooms of four forms with walkways of 0.5 to 1.6 m, and
  against slow searches that understate the counts. Eight rooms of 600 square metres are tried that
  way, and eight smaller ones with five kinds of table. Nine more have fixed tables.

On four cores, a wedding usually takes under a second, and a few seconds if it overfills a room of
nearly 600 square metres. Trying every count is slow if such a room is overfilled with very small
tables: two kinds of four-seat table, 300 of each, take 25 to 45 s, and thousands of the smallest
tables that the file allows take over five minutes. 10,000 guests take about 4 s in a hall of 200 by
200 m, and 15 s crowded into one of 120 by 100 m. Ten thousand one-seat tables can take minutes.
Each different width of narrow exit adds a second or so, to a full room or to the largest hall, and
each exit that's too tight adds two or three to that hall.
Ten thousand fixed tables take about 9 s. After a shortfall, `--save` searches a second time.
