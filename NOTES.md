# Notes

## Rules that must always hold
1. The chairs and any stated shortfall add up to the guest count, which is N with `--guests N`.
2. Every table in a plan has a guest, and none is given more than it seats.
3. The plan never uses more tables of a kind than the hotel owns.
4. Every table and its pulled-out chairs are in the room, and at least 6 cm from the walls, the
   pillars, the dance floor, the clear floor at each door and each other.
5. A server can walk from the kitchen to every table, and its guests to an exit, along a path that's
   never narrower than the walkway, with every chair pulled out. At a long table, that holds for
   every stretch of each side that has chairs.
6. Tables never shut off an exit, or the dance floor, that could be reached in the empty room. For
   an exit, that holds even if the walkway reaches it with nothing to spare. One that's narrower than
   the walkway, but at least 50 cm wide, keeps a path to the kitchen that's as wide as its door.
7. Every fixed table is in the plan exactly as given: its kind, place, direction, side, number and
   any `chairs`. It's held to all of the rules above, and if it can't be, the event is refused.
8. A room seats the same number whatever the guest count: if it seats 180 of 200, it seats 180 or
   fewer in full, so long as there are guests enough for the fixed tables.
9. In a room with up to 600 square metres of floor, and with one or two kinds of table left in
   storage, raising either count never lowers the number seated. With more kinds, the plan seats at
   least as many as any two of them would alone, listed in the same order.
10. A saved plan, run unchanged, is always accepted, and gives the same guest count, tables, numbers
    and chairs.
11. The drawing is to scale, and its numbers and measurements are those of the plan that was checked.
    No measurement or door's name is cut off, or printed over by another.
12. No tape measurement passes through a pillar, or touches one, without being marked.
13. The event file is never changed.
14. Any line or column in a message is the event file's.

## Other rules that a user would notice
### The event
- A door has to be in one straight wall, and may be given up to 5 cm off it. If it's no wider than
  that wall, and overhangs an end by less than 1 cm, it's moved along until it fits. The kitchen door
  may be listed as an exit, even the only one.
- A long table has chairs on its two long sides only. A table with under 40 cm of edge for each seat
  is refused as a mistake, and so is a round one that gives `side` or `turned`, even as false.
- The output is in English. Names may have accents, and a letter with its accent is one character.
- A refusal of a fixed table gives one reason. It looks at the entry's values, then the stock, its
  clearance, the walkways and the guests. With `--guests N`, it gives N as `"guests"`.
- `--guests` reads `+45` and `045` as 45. If it's repeated, only the last one is read.

### Doors and paths
- A path reaches chairs or the dance floor by coming nearer than 6 cm, with no wall or pillar in
  between, and never crosses the dance floor. One place is enough for a round table or a stretch, at
  the chairs' backs or at the end of the row.
- A path goes straight through a door, as near to its middle as it can. The floor that's kept clear
  there is 10 cm wider than the door on each side, and at least 15 cm deeper than the walkway is wide.
- A way runs "straight in" only if it's at right angles to its door, as well as along x or y. So an
  exit in a slanted wall that has nothing to spare is kept open, but may not count.
- A way with nothing to spare costs more floor. If it's a door's only way, and runs straight in,
  tables leave that line clear as far as the open room. If it leads to a narrow exit, they may have
  to leave up to 12 cm more than its width.
- An exit that the walkway can only turn through is called too tight, and not obstructed, unless the
  turn has 6 cm to spare.
- If something at the kitchen door splits the room, the largest part that has an exit is used. If a
  tight gap divides it, straight in from that door, the kitchen's side is used if it has an exit and
  room for a round table as wide as the walkway, and otherwise the larger side is.
- Tables may divide the floor at a wide kitchen door, but a table or the dance floor counts as
  reached only from a part that has an exit too.

### The plan
- Of the plans found that seat the most, the roomiest wins: a walkway between all tables, then
  between rows, then between pairs of rows. After that, the one that starts with the kind listed
  earliest, then the most regular, then straight before staggered, then the closest around the dance
  floor.
- Tables are held back to make room for others only if that seats more guests, and never just to
  get a roomier layout. So in the summary, a layout that lost may be listed with fewer guests than
  it could seat with tables held back.
- Spare chairs are taken from the fullest tables, so the guests are spread evenly.
- Added tables are numbered row by row from the top left.
- With `full` true, `No tables were added, since "full" is true.` stands wherever "No room was found
  for more tables." would, in the summary and on the sheet.

### The drawing
- The sheet is the smallest, from A3 up, that holds the schedule and the room at 1:200 or larger. A
  table's name is 2.5 mm high on paper, and the scale is raised, as far as 1:25, until each name fits
  within its own table and chairs.
- Paths are drawn to every stretch, even one whose chairs aren't set, but not to an exit that isn't
  counted.
- A tape that meets a pillar either way is from the nearer wall, and a line by the schedule explains
  its `*`. The dance floor and tables don't stop a tape.
- A wall's length is drawn only if there's space for it outside the room, clear of other lettering. So
  a partition has none.
- A door's name is outside its wall, in a further row if another name is in the way. If there's no
  space outside, as at a partition, it's in the room. A kitchen door that's also an exit has the
  kitchen's colour on its inner half.
