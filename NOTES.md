# Notes

## Open questions about the spec
- **How wide is "the required width", and how far is a chair pulled out?** The spec doesn't say, so
  the event file does. The defaults are 0.90 m and 0.75 m. They aren't taken from any fire code.
- **May a walkway cross the dance floor?** We assume not, since people will be dancing on it.
- **Does a door that's narrower than the walkway count?** We assume not. It's still kept clear.
- **Must a server get all the way around a table?** We assume that one place is enough. Plans with
  a walkway between all tables are still preferred.
- **Must every exit be reachable?** The spec only asks for "an exit". We go further, and never let
  tables shut off an exit, or the dance floor, that could be reached in the empty room.
- **Should the plan be in Portuguese?** It's in English, as the spec is. Names may have accents.

## Rules that must always hold
1. Every guest has a chair, and no chair is spare, or else the plan says how many guests have none.
2. No table is given more guests than it seats.
3. The plan never uses more tables of a kind than the hotel owns.
4. A server can walk from the kitchen to every table, and its guests to an exit, along a path that's
   never narrower than the walkway, with every chair pulled out.
5. Every table and its pulled-out chairs are in the room, and clear of the walls, the pillars, the
   dance floor, the doors and each other.
6. The drawing is to scale, and its numbers and measurements are those of the plan that was checked.
