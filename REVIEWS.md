# Reviews
These describe the commits that they name. Bugs 1 to 4 have since been fixed.

## 2027-01-08, of commit 8db6618
Two bugs were found, both at doors. None was found in `--guests`.

### What was tried
- 1,209 generated rooms, with slanted walls, partitions, recesses, posts at doors and fixed tables.
  Separate geometry measured the clearances and the drawn paths. Each room was also run with
  `--guests` against the same number in the file, at and around its capacity, and from its saved
  plan. Those with one or two kinds were run with more in storage. Nothing failed or panicked.
- Odd values of `--guests`, odd titles and names, files that were cut short, doubled or in Latin-1,
  links to the event file, failed writes, and the program piped into itself.
- 10,000 guests among 361 pillars (6 s), a curved wall of 90 pieces (2 s), and an overfilled room of
  600 square metres with two to eight kinds of table (5 to 10 s).
- Doors in recesses, in corners and behind posts, and the gaps below. Five sheets were looked at.

### Bug 1: tables wall off a clear exit that's just as wide as the walkway
Exit 2 is a 90 cm door that fills a recess 1 m deep. The walkway is the default 90 cm.

    {"guests": 50,
     "outline": [[0,0], [10.5,0], [10.5,9], [5.9,9], [5.9,10], [5,10], [5,9], [0,9]],
     "kitchen": {"at": [0,4], "width": 1.2},
     "exits": [{"at": [10.5,4], "width": 1.2}, {"at": [5.45,10], "width": 0.9}],
     "tables": [{"diameter": 1.8, "seats": 10, "count": 5}]}

**The right answer** leaves a path to exit 2, since one of the full width reaches it in the empty
room (NOTES.md, rule 7). It's neither of the two kinds of exit that the owner left unprotected.
NOTES.md says that a gap with under 6 cm to spare may be missed, but rule 7 makes no such exception.

**The program** exits with 0, and says "Fits: 50 guests at 5 tables." and "Exit 2 is cut off even in
the empty room, so it isn't counted." Tables 1 to 3 stand across the room at y 6.61, and the widest
way past them to that exit is 24 cm.

The same happens if the door and its recess are 92 or 95 cm wide. At 80, 89, 96 or 100 cm, the exit
is kept open and the room seats 40. If the 90 cm door is the only exit, or is the kitchen door,
nobody is seated: "No walkway 0.90 m wide joins the kitchen to an exit." In a like room, such an
exit was found in a recess 40 cm deep, and missed in one of 45 cm.

### Bug 2: a fixed table is refused for shutting off an exit that's still open
A post stands 1 m in front of a wide exit. The table closes the way above the post, but not below.

    {"guests": 10,
     "outline": [[0,0], [14,0], [14,9], [0,9]],
     "kitchen": {"at": [14,4.5], "width": 1.2},
     "exits": [{"at": [0,7.7], "width": 2.4}],
     "pillars": [{"at": [1,7.7], "diameter": 0.3}],
     "tables": [{"diameter": 1.8, "seats": 10, "count": 5}],
     "fixed": [{"kind": 1, "at": [3.3,7.2]}]}

**The right answer** is "Fits: 10 guests at 1 table." An aisle of 1.65 m leads to the lower half of
the door, which is clear. The program itself gives that answer if the exit is cut down to just that
part (`{"at": [0,7], "width": 1}`), and for the room's mirror image (y of 1.3, 1.3 and 1.8).

**The program** exits with 2: `"fixed[0]": shuts off exit 1 ("exits[0]")`. It says the same if the
kitchen door and the exit change places.

### For the owner to decide
These follow the written rules, but could hurt a user.

1. **Should a row of chairs count as served when the walkway only touches its corner?** In a room of
   12 by 9 m, fix a table of 2.4 by 0.9 m at `[1.29, 1.26]`, with a round pillar of 0.3 m at
   `[2.7, 0.45]`. It "Fits", with no remark. Four guests sit between the table, two walls and the
   pillar, and their widest way out is 30 cm.
2. **Should a wedding be called short when the program's own second search seats it?** Give
   examples/wedding.json 17 round and 10 long tables, and run it with `--guests 243 --save s.json`.
   It says "Short by 1 seat". Remove `full` from s.json, and that says "Fits: 243 guests at 27
   tables." The first run had found that table, and didn't say so. `full` was written for 34 of the
   1,069 generated rooms that fell short. While it's set, the summary and the sheet say "No room was
   found for more tables", and only standard error says that none was sought.
3. **Should half a room go unused because a screen divides it at the kitchen door?** In a room of 20
   by 15 m, each half had an exit and 1.1 m of the kitchen door. The answer was "100 of 200 guests
   seated", and the exit of the empty half was called "cut off even in the empty room".
4. **Should the clear floor at a door reach through a wall?** With the kitchen door in a corridor
   1.2 m wide, a fixed table behind the corridor's partition "is too near the kitchen door".
5. **Should `--out` refuse any file that holds an event?**
   `sed s/164/180/ e.json | tmp/main - --out e.json` replaces the event with the drawing, since the
   piped bytes differ from the file's.

Two limits that the owner has already accepted are as README.md says:
- In bug 1's room with a recess 1.2 m wide, tables wall off a 1.2 m exit if a pillar narrows the
  recess to 85 cm, and an 80 cm exit if a pipe stands 5 cm into its step. Both plans say "Fits".
- Just over 600 square metres, owning more can seat fewer: 398 with 31 round tables, 386 with 33.

## 2027-01-08, of commit b4910be
This second review looked where the first didn't, and mostly at the sheet. It found two more bugs,
both in the drawing, and no wrong verdict. Its bugs and questions are numbered on from the first's.

### What was tried
- 691 generated rooms, some turned or far from the origin, with walkways of 0.5 to 2 m and other
  chair depths and door clearances. A separate script checked each sheet's scale, tables, chairs,
  sides, schedule and tapes against the saved plan. Chromium measured its lettering.
- Each was also run with fewer guests, and saved twice more with late replies. The 252 that fell
  short with three or four kinds were run with every pair of kinds. No check of a plan failed.
- 2,636 exits down bent corridors at any angle: narrow ones with 0 to 4 cm to spare, and 90 cm ones
  with 6 to 10 cm. All were protected. In 600 rooms with one table, no miss by the search was found.
- A byte order mark, UTF-16, exponents, nulls, repeated and misspelt fields, named pipes, appended
  output, and an event that was replaced during its run.
- A curved wall of 1,000 pieces (4 s) and a marquee with 32 exits (under 1 s). The example's room was
  overfilled with 12 kinds of table (21 s), and with 999 each of six kinds (42 s).

### Bug 3: the ruler loses a first digit, so 12.26 reads as 2.26
Run this with `--out`, and look at the sheet. The SVG's text has the whole number.

    {"guests": 120,
     "outline": [[0,0], [24.6,0], [24.6,16], [0,16]],
     "kitchen": {"at": [0,8], "width": 1.4},
     "exits": [{"at": [12,0], "width": 2}],
     "tables": [{"diameter": 1.8, "seats": 10, "count": 14},
                {"size": [0.8,0.8], "seats": 2, "count": 1}],
     "fixed": [{"kind": 2, "at": [22,3], "name": "Acompanhantes"}]}

**The right answer** shows 12.26 on the y ruler, beside the top row of tables, as the schedule does.
The drawing's measurements have to be those of the plan (NOTES.md, rule 6).

**The program** draws a sheet that shows "2.26" there, with no sign that a digit is missing.

It needs no fixed table. A room of 5.7 by 4.5 m, with 1 m doors at `[0,1]` and `[0,3.5]` and one
round table of 1.5 m, shows ".25" for 2.25. Both sheets are at 1:25, and the room just fills them.
It's rare: none of the 691 generated sheets had it, of which 19 were at that scale.

### Bug 4: a kitchen door that's also an exit has no name that can be read
NOTES.md allows the kitchen door to be listed as an exit. Run this with `--out`.

    {"guests": 20,
     "outline": [[0,0], [12,0], [12,8], [0,8]],
     "kitchen": {"at": [0,4], "width": 1.2},
     "exits": [{"at": [0,4], "width": 1.2}],
     "tables": [{"diameter": 1.8, "seats": 10, "count": 2}]}

**The right answer** lets the crew read that this door is both the kitchen's and exit 1.

**The program** prints "EXIT 1" right on top of "KITCHEN", so neither can be read. The door is all in
the exit's green, so no door on the sheet has the kitchen's colour.

The names of two doors that are side by side collide too. In examples/wedding.json, make the kitchen
door 1.2 m wide and add an exit of 0.9 m at `[0, 10.3]`. Its "3" is printed over the "K".

### For the owner to decide
6. **Should floor be kept clear in front of a bar or a stage?** README.md says to give one as a
   pillar, and a pillar gets no walkway. Take a room of 10.5 by 9 m, with 1.2 m doors at `[0,2]` and
   `[10.5,2]`, and a bar of 4 by 1 m at `[5.25,8.5]`. It "Fits" 40 guests at round tables of 1.8 m,
   but the widest way to the middle of the bar is 38 cm.
7. **Should the summary warn that long tables can't follow slanted walls?** A room of 25 by 10 m, with
   a door in the middle of each end, fits 200 guests at tables of 2.4 by 0.9 m. The same room entered
   as `[[6,0], [26,15], [20,23], [0,8]]` is "Short by 48 seats".
8. **Should one name turn an A3 sheet into A0?** Bug 3's event is on A3 without its name. If the A0
   sheet is shrunk to fit an A3 printer, the schedule's lettering is about 1 mm high.
9. **Should saving a copy of an agreed plan work twice?** `tmp/main agreed.json --save copy.json`
   works once. Run again, it exits with 2 and "--save would overwrite the event file", since the copy
   now holds the same bytes.

A run that's killed during `--save`'s second search keeps the old file whole, but leaves a hidden
`.saving~` file beside it.
