# Banquet room setup plan

This command tells a hotel's coordinator whether an event will fit in a function room, before a price
is quoted. You describe the room, the guests and the tables in storage. It either seats every guest
or says how many seats are lacking, and it draws the plan to scale for the setup crew.

It tries straight and staggered arrangements of round and long tables, with every chair pulled out.
Each table keeps a walkway to the kitchen and to an exit. At a long table, each side with chairs is
divided into the fewest equal stretches of at most 3 m, and the walkway reaches every stretch.

## Planning an event
Describe the event in a JSON file. This one is [examples/wedding.json](examples/wedding.json).

    {
      "title": "Casamento de Inês e Tiago, Salão Atlântico",
      "guests": 164,
      "outline": [[0, 0], [27, 0], [27, 13], [23, 18], [8, 18], [8, 14], [0, 14]],
      "pillars": [
        {"at": [8, 5], "diameter": 0.6},
        {"at": [20, 5], "diameter": 0.6},
        {"at": [20, 12], "size": [0.6, 0.6]}
      ],
      "dance_floor": {"at": [14, 15], "size": [6, 6]},
      "kitchen": {"at": [0, 11.5], "width": 1.4},
      "exits": [
        {"at": [14, 0], "width": 2},
        {"at": [25, 15.5], "width": 1.6}
      ],
      "tables": [
        {"diameter": 1.8, "seats": 10, "count": 14},
        {"size": [2.4, 0.9], "seats": 8, "count": 6}
      ]
    }

From the top of the project, build the command and run it on that file.

    stet build
    tmp/main examples/wedding.json --out plan.svg

It prints this summary.

    Casamento de Inês e Tiago, Salão Atlântico
    Fits: 164 guests at 17 tables.
    The layout is staggered, with a walkway between all tables.

    Furniture
        14  round 1.80 m, for 10 (of 14 in storage)
         3  long 2.40 × 0.90 m, for 8 (of 6 in storage)
       164  chairs

    Guests seated by each layout that was tried
       164  straight, with a walkway between all tables
       164  staggered, with a walkway between all tables

A layout's name describes its main rows. A table that fills a gap may be out of line with them.

Open plan.svg in a browser to see or print the drawing. It has the numbered tables, the walkways, the
furniture count and a schedule of where each table goes. With a shortfall, it shows the best plan
that was found. The schedule gives two tape measurements for each table. Each is from the nearer
wall, or from the opposite one if a pillar is in the way. A `*` after the wall's name means that
there's a pillar either way.

Leave out `--out` if you want only the summary. `--out /dev/stdout` prints the drawing, and sends the
summary to standard error. The exit code is 0 if everyone is seated, 1 for a shortfall, 2 for bad
input and 3 if the output couldn't be written. Read the [limits](#limits) before you rely on a plan.

## The event file
Lengths are in metres, with up to two decimals. A place is `[x, y]`, with x to the right and y up,
each from 0 to 200. Give `-` as the file's name to read it from standard input.

| Field | Meaning |
|-|-|
| `guests` | The number of guests, from 1 to 10,000. |
| `outline` | The room's corners, in order around it. Walls may slant. |
| `kitchen`, `exits` | One door, and a list of them. A door has `at`, its middle, and `width`. |
| `tables` | The kinds in storage, the preferred one first. Each has `seats` (up to 100), `count`, and a `diameter` if it's round or a `size` of `[length, width]` if it's long. |
| `pillars` | Optional. Each has `at`, its centre, and a `diameter` or a `size` of `[x, y]`. Give a stage or a bar as a pillar. |
| `dance_floor` | Optional, and given like a pillar. |
| `walkway` | The least width of a path, from 0.5 to 10. The default is 0.9. |
| `chair_depth` | How far a pulled-out chair reaches from the table, from 0.4 to 10. The default is 0.75. |
| `door_clearance` | How far in from a door the floor is kept clear. The default is 1.5. |
| `title` | Optional. It heads the summary and the drawing. |
| `fixed` | Optional. Tables that you place yourself, as below. |
| `full` | Optional. If true, no tables are added to the fixed ones, and no layouts are tried or listed. `--save` may write it. |

### Spare tables
Give the true counts, since tables stay in storage if more guests can be seated without them. In a
room with up to 600 square metres of floor, you can rely on two things:
- With one or two kinds of table, raising either count never lowers the number seated.
- With more kinds, the plan seats at least as many as any two of them would alone, listed in the
  same order.

The floor is all that's inside the outline, including the pillars and the dance floor. The counts
are what's left once any fixed tables are taken out, and a kind with none left doesn't count.

### Fixed tables
To place a table yourself, such as a head table, list it in `fixed`.

    "fixed": [{"kind": 2, "at": [10.4, 15.4], "turned": true, "side": "left", "name": "Noivos"}]

| Field | Meaning |
|-|-|
| `kind` | Its place in `tables`, counting from 1. |
| `at` | The centre of its top. |
| `turned` | Optional, for a long table. If true, it runs along y. |
| `side` | Optional, for a long table: `top` or `bottom`, or if turned, `left` or `right`. Only that side has chairs and needs walkways, and it seats half of the kind's `seats`, rounded up. |
| `chairs` | Optional. Exactly that many guests sit there, from 1 to what it seats. |
| `name` | Optional, of 1 to 24 characters. It's shown at the table and in the schedule. |

Fixed tables come out of storage, are numbered first, and are drawn in yellow with a heavy edge. If
more seats are needed, tables are added around them. The layout that's named is that of the added
tables, but the list of layouts counts all the guests.

A fixed table is never moved or dropped. If one breaks a rule that other tables keep, or there aren't
guests enough for it, the command names the first at fault, exits with 2 and writes nothing. That
goes for the tables of a plan that was saved earlier, too.

## Trying another guest count
    tmp/main examples/wedding.json --guests 180

That plans for 180 guests in place of the file's 164, and answers `Fits: 180 guests at 19 tables.`
The event file isn't changed, and still needs a valid `guests` of its own. The option may come before
or after the event. It takes a whole number from 1 to 10000, written without a separator, and
anything else is bad input.

The answer, the drawing and the exit code all go by that number. It has to be enough for any fixed
tables, and `--save` writes it as the saved plan's `guests`.

## Keeping a plan
    tmp/main examples/wedding.json --save agreed.json

That writes the same event with every table of the plan in `fixed`, even after a shortfall. Run
unchanged, it gives the same tables, numbers and chairs. When late replies come, edit `guests` there
and run it: tables may be added, but none moves. Like `--out`, `--save` may be `/dev/stdout`, and may
not be the event file. The two can't name the same file.

## Doors and exits
A door is open while a path of the required width goes through any part of it. An exit *counts* as a
way out for the tables if a walkway joins it to the kitchen in the empty room. The way to an exit or
to the kitchen door needs nothing to spare if it runs straight in, along x or y. So a 90 cm door
that fills a recess of any depth counts. Any other way, such as one around a bend, is sure to count
only if it has 6 cm to spare.

Tables never shut off an exit that counts. If none counts, nobody is seated. The summary says why
any other exit isn't counted, and a path to the kitchen is still kept open for most of them.

| The summary calls it | Because | The path that's kept open |
|-|-|-|
| narrower than the walkway | The door itself is too narrow. | It's as wide as the door. |
| too tight | The way has the walkway's width, but under 6 cm to spare. | It's as wide as the walkway. |
| obstructed | No part of the door has a clear step straight through. | It's as wide as the walkway, if that can turn through the door. |
| cut off | The walkway doesn't reach it from the part of the room that's used. | There may be none. |

## Limits
**The search**
- A shortfall means that no better plan was found, and not that there is none. The same room, entered
  as its mirror image, may seat about a table more or fewer.
- A second search, from a saved plan, can fit another table, and may even seat an event that was
  called short. The saved file then has `"full": true`, which keeps the plan as it was. Remove that
  to have tables added, and whenever you change the room or the tables.
- Understating a count may seat more guests in a room of over 600 square metres, where the search
  tries no smaller counts. One of 30.01 by 20 m, with 12 long tables, seats 420 with 34 round ones and
  396 with 36. The same can happen with three or more kinds, since counts are tried for two at a time.
- Rows and long tables run along x or y, and don't follow slanted walls. Enter a room with its main
  walls along those axes, or it may seat far fewer.
- Tables stand in only one part of a divided room. So a screen at the kitchen door can leave half of
  the room unused, even if that half has an exit.

**Walkways and doors**
- The default walkway and chair depth aren't taken from any fire code.
- A walkway may meet a row of chairs at only a corner, so not every guest is sure to have room to get
  out.
- A bar or a stage gets no walkway, and tables may stand all around it. To keep floor clear in front
  of one, give it a larger size.
- Paths are found on a 5 cm grid, so a gap with under 6 cm to spare may be missed. Leave that much
  between fixed tables, and on the way to the dance floor. A way to an exit that's up to 6 cm too
  narrow may be taken for one that's just too tight.
- A door's clear floor reaches through a partition, and keeps tables away on the other side too.
- A fixed table is refused if the only way that it leaves through a counted door needs a turn in the
  doorway.
- Tables may wall off an exit that's under 50 cm wide, or that no path of the width it needs reaches
  in the empty room. They may also wall off one that's narrower than the walkway, if something stands
  more than 3 cm into the step straight through it.

**Files and paper**
- `--out` replaces any file but the event's, even one that holds another event. If you change an
  event on its way through a pipe, the file that it came from counts as another.
- A file with the event's very bytes is taken for the event's, so `--save` and `--out` refuse it.
  Saving the same copy of an agreed plan therefore works only once.
- One long name on a small table can turn an A3 sheet into A0.

**Time,** on four cores
- A wedding usually takes under a second, or a few if it overfills a room of nearly 600 square metres.
- Very small tables make such a room slow. Two kinds of four-seat table, 300 of each, take 25 to 45 s,
  and thousands of the smallest tables that the file allows take over five minutes.
- 10,000 guests take about 4 s in a hall of 200 by 200 m, and 15 s crowded into one of 120 by 100 m.
  Ten thousand one-seat tables can take minutes, or about 9 s if they're all fixed.
- Each different width of narrow exit adds a second or so to a full room or to the largest hall, and
  each exit that's too tight adds two or three to that hall.
- After a shortfall, `--save` searches a second time.

## What's proved, and what's only tested
**These rules are proved.**
- The plan's chairs and shortfall add up to the guest count, which is N with `--guests N`.
- No table has more chairs than it seats. There's a shortfall only if each of the plan's tables is
  full, or has the `chairs` that you gave it.
- A tape that would pass through a pillar, or touch one, is always noticed. Measuring it, choosing its
  wall and printing the `*` are only tested.

**These rules are checked on every run,** by src/plan.stet. It's proved that no plan can be made
without passing the checks, and that a plan which passes them keeps the rules. The search isn't
proved to pass them. If it ever proposed a plan that failed, the command would stop with no plan.
- The plan begins with the fixed tables, in their order, each with its kind, place, direction, side
  and any `chairs`. All that follows holds for them too.
- No more tables of a kind are used than the hotel owns, and every table has a guest.
- Every table is in the room, and so are its pulled-out chairs, to the millimetre. They're at least
  6 cm from every wall and pillar, the dance floor, the clear floor at each door, and each other.
- Every round table, and every stretch of a long one, has a path to the kitchen and one to an exit.
  Each has the walkway's full width, past every wall, pillar and pulled-out chair and the dance floor,
  and through the door.
- Each of those paths comes nearer than 6 cm to the floor that the pulled-out chairs take up.
- A path of the walkway's width joins the kitchen to each exit that counts, and to the dance floor if
  the program found a way to it in the empty room.
- A narrow exit has a path as wide as its door, if the program found one in the empty room. The full
  width is proved wherever the path passes a table or its chairs. Between walls, pillars and the
  dance floor, the last 6 cm of it are only tested.
- Any other exit that isn't counted has a path too, if the program found one. The walkway's full
  width is proved between two tables. Elsewhere, the last 6 cm of it are only tested.

**The checks rely on these jobs, which are only tested.**
- The program reads `--guests` and the file, including the fixed tables, the shapes of the pillars
  and the dance floor, and where in which wall a door is.
- It places the clear floor in front of each door, and aims a path straight through the door.
- It finds the paths in the empty room, to each exit and to the dance floor. The proofs don't protect
  one that's missed. The tests have recesses, piers, posts, bends and slants with nothing to spare on
  the way to an exit.

**The rest is only tested too.**
- Tests read back the drawing, its measurements, the summary, the messages and the exit code. They
  check that no measurement or door's name is cut off or printed over, by the widths of Helvetica.
- The search is run on generated rooms, and separate geometry measures its plans. It has to seat as
  many as a plain grid with a walkway around every table, and in 40 crowded rooms, as many as are on
  record. A room has to seat the same number whatever the guest count.
- The checks have to let good plans through, and a refusal has to name the right fixed table and
  reason.
- A saved plan has to be accepted, and to give the same tables, numbers and chairs.
- The event file has to stay unchanged, with or without `--guests`.
- The promise about spare tables is tried on generated rooms of four forms, with walkways of 0.5 to
  1.6 m, and against slow searches that understate the counts. Eight rooms of 600 square metres are
  tried that way, and eight smaller ones with five kinds of table. Nine more have fixed tables.
