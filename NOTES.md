# Notes

## Rules that must always hold
1. Every guest has a chair, and no chair is spare, or else the plan says how many guests have none.
2. Every table in a plan has a guest, and none is given more than it seats.
3. The plan never uses more tables of a kind than the hotel owns.
4. A server can walk from the kitchen to every table, and its guests to an exit, along a path that's
   never narrower than the walkway, with every chair pulled out. At a long table, that holds for
   every stretch of each side that has chairs.
5. Every table and its pulled-out chairs are in the room, and clear of the walls, the pillars, the
   dance floor, the doors and each other.
6. The drawing is to scale, and its numbers and measurements are those of the plan that was checked.
7. Tables never shut off an exit, or the dance floor, that could be reached in the empty room. For
   an exit, that holds even if the walkway reaches it with nothing to spare. One that's narrower than
   the walkway, but at least 50 cm wide, keeps a path to the kitchen that's as wide as its door.
8. A room seats the same number whatever the guest count: if it seats 180 of 200, it seats 180 or
   fewer in full, so long as there are guests enough for the fixed tables.
9. In a room with up to 600 square metres of floor, and with one or two kinds of table, raising
   either count never lowers the number seated. With more kinds, the plan seats at least as many as
   any two of them would alone, listed in the same order. That's about what the fixed tables leave
   in storage, and a kind with none left doesn't count.
10. No tape measurement passes through a pillar without being marked.
11. Every fixed table is in the plan exactly as given: its kind, place, direction, side, number and
    any `chairs`. It's held to all of the rules above, and if it can't be, the event is refused.
12. A saved plan, run unchanged, is always accepted, and gives the same tables, numbers and chairs.
    One that an earlier version saved is refused if it breaks rule 7, or has a table in a part of
    the room that isn't used.
13. With `--guests N`, N is the guest count in all of these rules, so the chairs and any shortfall add
    up to N, and a plan that's saved has N as its `guests`.
14. `--guests` never changes the event file.
15. No measurement or door's name is cut off, or printed over by another.
16. Any line or column in a message is the event file's.

## Other rules that a user would notice
- The default walkway and chair depth aren't taken from any fire code.
- A path doesn't cross the dance floor. It reaches it by coming nearer than 6 cm, with no wall or
  pillar in between.
- A door that's narrower than the walkway doesn't count as a way out. It's still kept clear, and the
  path that's left to it isn't drawn. Nor is the path to an exit that's too tight.
- The kitchen door may be listed as an exit, even the only one.
- One place of access to a round table is enough.
- Each side of a long table is divided into the fewest equal stretches of at most 3 m. The drawn paths
  reach every stretch, even one whose chairs aren't set.
- The output is in English. Names may have accents.
- Pulled-out chairs stay 6 cm from everything else. A walkway serves a round table or a stretch if it
  comes nearer than that to its chairs, at their backs or at the end of the row.
- Paths are found on a 5 cm grid, so a gap may be missed unless it's 6 cm wider than the walkway.
  One that's straight in from a door, along x or y, is found even with nothing to spare. If that's the
  door's only way, tables leave that straight line clear as far as the open room.
  The way to a narrow exit is found even if it has nothing to spare, as in a recess that the door
  fills. Tables may then have to leave that path up to 12 cm more than its width.
- A path goes straight through a door, as near to its middle as it can. A door is obstructed if no
  part of it has a clear step of the walkway's width. If the walkway can turn through such an exit,
  it's kept open all the same, and is called too tight unless there's 6 cm to spare. A narrow exit
  keeps no path if something stands more than 3 cm into the step straight through it.
- A door is open while a path of the required width goes through any part of it. So tables may divide
  the floor at a wide kitchen door, but a table or the dance floor counts as reached only from a part
  that has an exit too.
- If something at the kitchen door splits the room, only the largest part that has an exit is used.
- If a tight gap divides the room, straight in from the kitchen door, tables stand on one side only.
  That's the kitchen's side if it has an exit and room for a round table as wide as the walkway, and
  otherwise the larger side.
- A way runs "straight in" if it's at right angles to its door, and along x or y. So an exit in a
  slanted wall that has nothing to spare is kept open, but may not count.
- A door has to be in one straight wall, and may be given up to 5 cm off it. If it's no wider than
  that wall, and overhangs an end by less than 1 cm, it's moved along until it fits.
- The floor that's kept clear at a door is 10 cm wider than the door on each side, and at least 15 cm
  deeper than the walkway is wide.
- A long table has chairs on its two long sides only. A table with under 40 cm of edge for each seat
  is refused as a mistake.
- Of the plans found that seat the most, the roomiest wins: a walkway between all tables, then
  between rows, then between pairs of rows. After that, the one that starts with the kind listed
  earliest, then the most regular, then straight before staggered, then the closest around the dance
  floor.
- Tables that fill the gaps in a layout may be out of line with its rows.
- Tables are held back to make room for others only if that seats more guests, and never just to
  get a roomier layout. So in the summary, a layout that lost may be listed with fewer guests than
  it could seat with tables held back.
- Spare chairs are taken from the fullest tables, so the guests are spread evenly, but never from a
  fixed table that gives `chairs`.
- Fixed tables are numbered first, as listed, and then the others row by row from the top left.
- A refusal names the first entry of `fixed` that's at fault, and gives one reason. It looks at the
  entry's values, then the stock, its clearance, the walkways and the guests.
- With `--guests N`, it's N that has to be enough for the fixed tables, and a refusal gives N as
  `"guests"`. The file's own number need only be from 1 to 10,000.
- `--guests` reads `+45` and `045` as 45. If it's repeated, only the last one is read.
- With `full` true, `No tables were added, since "full" is true.` stands wherever "No room was found
  for more tables." would, in the summary and on the sheet.
- A round table is refused if it gives `side` or `turned`, even as false.
- A name's characters are counted as a reader sees them, so a letter with its accent is one.
- In each direction, a tape runs from the nearer wall, or from the opposite one if it would meet a
  pillar. If both would, it's from the nearer, whose name gets a `*`, and a line by the schedule
  explains the mark. To touch a pillar is to meet it. The dance floor and tables don't stop a tape.
- The sheet is the smallest, from A3 up, that holds the schedule and the room at 1:200 or larger. A
  table's name is 2.5 mm high on paper, and the scale is raised, as far as 1:25, until each name fits
  within its own table and chairs.
- `--out` or `--save` is refused if it names the event file, or a file that holds the very same bytes.
- A wall's length is drawn only if there's space for it outside the room, clear of other lettering. So
  a partition has none.
- A door's name is outside its wall, in a further row if another name is in the way. If there's no
  space outside, as at a partition, it's in the room. A kitchen door that's also an exit has the
  kitchen's colour on its inner half.
