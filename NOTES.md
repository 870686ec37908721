# Notes

## Open questions about the spec
- **How wide is "the required width", and how far is a chair pulled out?** The spec doesn't say, so
  the event file does. The defaults are 0.90 m and 0.75 m. They aren't taken from any fire code.
- **May a walkway cross the dance floor?** We assume not, since people will be dancing on it.
- **Does a door that's narrower than the walkway count?** We assume not. It's still kept clear.
- **Must a server get all the way around a table?** We assume that one place is enough. Plans with
  a walkway between all tables are still preferred.
- **Must every exit be reachable?** The spec only asks for "an exit". We go further, and never let
  tables shut off an exit, or the dance floor, that could be reached in the empty room.
- **Should the plan be in Portuguese?** It's in English, as the spec is. Names may have accents.

## Rules that must always hold
1. Every guest has a chair, and no chair is spare, or else the plan says how many guests have none.
2. No table is given more guests than it seats.
3. The plan never uses more tables of a kind than the hotel owns.
4. A server can walk from the kitchen to every table, and its guests to an exit, along a path that's
   never narrower than the walkway, with every chair pulled out.
5. Every table and its pulled-out chairs are in the room, and clear of the walls, the pillars, the
   dance floor, the doors and each other.
6. The drawing is to scale, and its numbers and measurements are those of the plan that was checked.

## Other rules that a user would notice
- Pulled-out chairs stay 6 cm from everything else. A walkway serves a table if it comes nearer than
  that to the chairs.
- Paths are found on a 5 cm grid, so a gap may be missed unless it's 6 cm wider than the walkway.
- A path goes through the middle of a door. A door with something in front of its middle isn't used.
- A door has to be in one straight wall, and may be given up to 5 cm off it.
- The floor that's kept clear at a door is 10 cm wider than the door on each side, and at least 15 cm
  deeper than the walkway is wide.
- A long table has chairs on its two long sides only. A table with under 40 cm of edge for each seat
  is refused as a mistake.
- Of the plans that seat the most, the roomiest wins: a walkway between all tables, then between
  rows, then between pairs of rows. After that, the one that starts with the kind listed earliest,
  then the most regular, then straight before staggered, then the closest around the dance floor.
- Tables that fill the gaps in a layout may be out of line with its rows.
- A room seats the same number whatever the guest count: if it seats 180 of 200, it seats 180 or
  fewer in full.
- Spare chairs are taken from the fullest tables, so the guests are spread evenly.
- Tables are numbered row by row from the top left.
- The sheet is the smallest, from A3 up, that holds the schedule and the room at 1:200 or larger.
