# Reviews

## 2027-01-08, at 5a53f68

One bug was found. Whatever an input doesn't give is as in the first design.

### What was tried

All on the built page in Chromium, except where it says otherwise.

- The ticket's cases 1 to 5, its cut in a file, and its size of 301, typed and in a file.
- About 2,300 random stairs of every shape, with strings, most of them cut, and many with tiny flights or
  sizes at the ends of their ranges. A separate checker compared the plan, tables and templates: the
  housings, margins, least boards, mirroring, the cut against the whole string, walls and the upper floor.
  On 900 of them it also checked the rises, the inner ends, that no headroom is overstated, and which steps
  are named. One stair had bug 1. A sweep of round sizes through the rules, outside the browser, found
  five more like it. Two boards could have been smaller by under 0.2%, which was taken for rounding.
- Typing and then clicking or dragging without Enter, odd numbers, 231 undos, damaged files, the same
  file twice, full storage, two tabs, all 18 templates in a row, the CSV, and printing on A4.
- Find a fit with a cut at the ceiling. It took about 1 second in the first design's room, and 10 with
  the highest floor and the largest room.

### Bug 1. A housing can be nearer than the margin to its string's bottom edge

**Input.** Floor to floor 1110, 6 rises, width 900, 50 along the edge. Two right turns, with flights of 0,
120 and 100, and 3 extra steps fanned. Nosing 50. Strings on, with a margin of 70, and no cut.

**Right answer.** Every housing of Right 2 is at least 70 from its bottom edge. README.md has the rule "No
housing comes nearer than the margin to its string's top or bottom edge", and the strings' ticket says that
it must hold. With flight 2 at 121, step 1's housing is 70.6 from that edge, and the string has a foot of 120.

**What it did.** Step 1's housing is **63.0** from the bottom edge, and the foot is only 27. In the template,
the housing's corner is at (890, 50), and the edge, E to F, runs from (899.19, 120) to (1035, 27.3). The table
of corners has the same shape, and nothing warns of it.

It's rare. The losses of 3 to 7 were all on half turns of 5 or 6 rises, with a lowest flight of 20 or less.
Another is floor to floor 1000, 5 rises, width 800, two right turns with flights of 0, 100 and 0, no extra
steps fanned, nosing 50 and margin 50, which leaves 46.6.

### For the owner to decide

These aren't counted as bugs, since README.md allows them or you may want them.

1. **Find a fit misses a stair that only fits because of the cut.** Take an upper floor 100 thick, a room of
   1900 × 4800, an opening of 850 × 3200 that's 50 from the left and top walls, an inner end limit of 50,
   and strings cut at 100 below. It says "No fit found", and its closest has 11 steps short of headroom.
   With strings off it finds a right turn with flights of 2959 and 0, which still fits when they're switched
   back on. It misses with an opening of 870 or 899 too, and finds one at 900. You've accepted that the
   search may miss, but the ticket asks it to judge the strings as they're cut.
2. **A second tab can lose a design that isn't in a file.** Change a measurement in one tab, and open another
   job's file in a second. The first tab changes to that job without a notice, and can't undo it. After any
   change there, the second can't undo it either. README.md doesn't say that tabs share one design.
3. **The backs of an inner mitre are far apart.** README.md says that they "may need trimming". In the
   ticket's case 4, the top edges of Right 1 and Right 2 meet on the face, but are 132 apart in height at
   the back, and the bottom edges 129. The sheets don't mention it.
4. **A stair can fit with treads that are housed at one end only,** if the inner end limit is 0. Take an
   opening of 3600 × 2900, width 900, 50 along the edge, two right turns with flights of 0, 100 and 1785, no
   extra steps fanned, a going limit of 230 and strings on. It says "It fits", and steps 1 and 2 come to a
   tip, with no housing on the right.
5. **A cut that's held higher than was asked still gets "It fits".** This is README.md's open question. In
   case 4 at 240 below, the strings stand 94 higher than asked, where a cover board may have to run. The
   field and the strings' sheets say so, but the verdict, the CSV and the templates don't.
6. **The printed cutting list doesn't give the treads' thickness,** though it gives the strings'. It's on each
   step's sheet, and in the CSV.

## 2027-01-08, a second review, at 21b2b1b

One small bug was found, in the drawings' lettering. No wrong figure was found. The code hasn't changed
since the review above, so bug 1 and its six questions still stand, and the numbers here go on from those.
Whatever an input doesn't give is as in the first design.

### What was tried

All on the built page in Chromium, and mostly where the review above didn't look.

- The sheets of about 3,250 random stairs, two thirds of them lifelike, read by a separate checker. It laid
  each tread back on the plan, and probed for holes under the nosings and for timber outside the strings.
  It also checked the going along the drawn walking line, the tables' marks and angles, the drawings'
  figures and letters, the list's area, the margins, and the side view's ceiling. The only holes were on
  goings over 400, as README.md says. Bug 1 didn't come up.
- About 1,400 random entries, drags, arrow keys, undos and opened files. After every third, the page was
  the same as one freshly loaded with that design.
- Find a fit in 400 random houses, some with limits of 0 or 3000. The offer that was taken always had the
  verdict on its card, and kept the house, limits, timber and strings. The slowest search took under 4 seconds.
- Emulated touch on a phone, dropping outside the plan, scrolling or pressing a key during a drag, decimal
  commas, and coming Back to the page after another tab had changed the design.
- Files with a byte order mark, with a field given twice, and with two designs. The CSV with headroom below
  zero, the largest stair's tables, printing from dark mode, and the room from six sides.

### Bug 2. Two corners' letters can be drawn at each other's corners

**Input.** 50 along the edge, flights of 900 and 1800, and strings on. It fits. Look at step 5's sheet.

**Right answer.** The table has C at 1302 along and 268 up, with an angle of 152.1°, which is the right end
of the heavy front edge. It has D at 1317 and 282, with 90°, which is the tongue's tip on the board's right
edge. The letters are all that ties the table to the drawing, so each should be at its own corner, or have
a line to it.

**What it did.** **D** is drawn under the end of the front edge, and **C** beside the tongue's tip, with no
line from either. So the drawing reads A, B, D, C, and gives each of the two corners the other's angle and
length. The table and the outline are right, so marking out from the table alone gives the right tread.

It's common. On 449 of 1,549 lifelike stairs with strings, some sheet had two letters that were each nearer
to the other's corner, with no line. So did 8 of 663 without strings. Most were C and D on a tread. Another
is step 7, with 50 along the edge, flights of 1200 and 1800, and strings on with housings 25 deep.

### For the owner to decide

7. **On a phone, a pinch or an unsteady tap on the plan changes the stair.** At 390 wide, a tap on step 12
   that slipped 5 pixels moved the top flight by 60. The going went from 261.9 to 257.6, and it still said
   "It fits". Spreading two fingers on the steps, as if to zoom, made flight 2 longer by 250. Both can be
   undone, if they're noticed. This was emulated touch, and wasn't tried on a real phone.
8. **The room shows risers, but nothing else has them.** "In the room" draws a closed stair, and says that it
   only lacks its rail, or its strings and rail. The cutting list has no risers, and the strings have no
   housings for them. README.md doesn't say whether the stair is open or closed.
9. **The printout doesn't say where the stair stands.** It gives the sizes of the room, the opening and the
   flights, but not the opening's distances from the walls, or how far along its edge the stair arrives.
10. **Two entries are changed without a notice.** Choosing another edge to arrive at sets "Along that edge"
    to 0, and choosing the first again doesn't bring it back. And 80 typed for a half turn's flight 2
    becomes 100, where other entries that are out of range are refused with their limit.
11. **A tread can be thicker than a rise, and still fit.** Take floor to floor 1000, an upper floor 100 thick,
    an opening of 2700 × 2900, 12 rises, 50 along the edge, flights of 1100 and 1800, treads 100 thick and
    strings on. It says "It fits", though step 1 goes 17 into the floor and the housings run into each
    other. It takes a rise under 100, so it's unlikely on a real stair.
