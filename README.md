# Winding Stair Setting Out

A page for a stair builder who has one floor height, one opening and very little room. It fans the
steps round the turns, checks them against his own limits, and draws each tread on the smallest board
that it needs. It can set out the strings and their housings too. It has no server. It's written in
Stet, whose pages are experimental, and it has only been tried in Chromium.

    stet run --watch    # serves the page, and needs Node 22.15 or later
    stet prove
    stet test
    stet release        # writes the site to site/dist

## What it leaves to the builder

- **He chooses where to arrive, and nothing upstairs is checked.** Only the room below is measured. A
  stair that arrives at a wall still fits, and the ceiling upstairs, such as a sloping roof, isn't known.
- **Very long winders aren't exact.** With a going longer than a turn's quarter circle, which is 314 for
  a walking line 200 from the inner edge, a step can be named for headroom that it has, and its nosing
  strip is cut short. The strip is also cut on any going over 400. Both are described below.
- **The search may miss a fit.** "No fit found" doesn't mean that there is none. For one thing, it keeps
  your width and arrival.
- **Risers are pictured, and not set out.** "In the room" draws them, but the cutting list has none, and
  the strings have no housings for them.
- **All tabs share one design.** A change in one tab, or a file that's opened there, replaces it in the
  others, which can't undo that. Save a job as a file before you open another.
- **An inner end limit of 0 allows a tread that's housed at one end only.** A winder can then come to a
  tip, which has no housing, and the stair is still said to fit.

## Using it

1. Enter the heights, the opening and the room under **House**, and what you'll accept under **Limits**.
2. Drag the flights, the turns or the foot on the plan. They cling to the walls and the opening's
   edges, and Escape cancels a drag. The arrow keys move a handle by 10 mm, or by 1 mm with Shift.
   A finger that strays less than 10 pixels is a tap. A second finger, anywhere on the page, puts back
   any drag, and nothing moves until all are lifted.
   Turns are added, exact lengths typed and **Strings** switched on under **Stair**.
3. Or press **Find a fit**, which tries straight, quarter-turn, half-turn and S-shaped stairs. It
   tries likely places and your own stair, but not every place, so it can miss one that would fit.
   It tries rises up to your own limit, and of the stairs that fit, puts the easiest first, going by
   a pace near 630, low rises and deep inner ends.
4. Print the drawings, or download the cutting list and a full-size SVG template of any tread or
   string.

The design is kept in the browser, and can be saved as a file. A file that lacks any of its
measurements is refused, though one that says nothing at all of strings opens with them off, and
likewise for the cut at their head. Ctrl+Z undoes a change, or an entry that's still being typed.

## The rules

The proofs are about the figures that are worked out. They don't cover how the page draws or prints them,
or a calculation that stops with an error. The terms are explained in the next two sections.

| Rule | Proved | Only tested |
|-|-|-|
| The rises add up exactly to the floor height, and differ by at most a millimeter. | All of it, and that each step's height is the sum of the rises up to it. | |
| Every step has the same depth along the walking line. | The goings are equal, and add up to the walking line's length, to within 0.03 mm. Each step begins where the last one ends. | Where the line lies on the plan, and that the steps' edges cross it a going apart. |
| Any step that's short of headroom is named. | A step is named if its headroom figure is under your limit, and not otherwise. Every step with a corner under the ceiling has such a figure, which is between the clear height over its own tread and that over the next. | The step's outline, the exact figure within that one rise, and the headroom over the stride up to the first step. |
| Any step that's too narrow at its inner end is named. | A step is named if the distance measured between its own two edges is under your limit, and not otherwise. | Measuring and rounding that distance. |
| A stair doesn't fit if its treads are thicker than its lowest rise. Equal is allowed. | All of it, with strings or without, and that in a stair that fits, no tread reaches below the top of the one beneath, or the floor. | |
| Every tread's end has its housing, at its step's height and exactly its tongue's size, and there's no other housing. | Wherever a tread was found to meet a string, there's a housing, and there's no other. Each is at its step's height, and as high as a tread is thick. | Finding where a tread meets a string, and that its tongue has the housing's shape. |
| No housing comes nearer than the margin to its string's top or bottom edge. | Only that the height of a level cut at the head is at least the margin above every housing. | The margin to the edges as they're sawn. |
| A stair that's said to fit has no string in a wall or the upper floor. | Any string that's found in a wall or the upper floor is named, and the stair isn't said to fit. A string is always found if a corner of it on the plan is past a wall. No stair fits with a well narrower than two strings. | Which strings a stair has and where they stand, finding those that strike the upper floor, and that no other string is named. |
| With the head cut level, every string that reaches above the level is cut off there. | The level is the one that you asked for, unless that's lower than the margin above the top tread, when it's raised to just that. No string's top edge is left above it, to within 0.01 mm. | That nothing more is cut off, and that the drawing, the template and the board all have the shape as it's cut. |
| With the cut or the strings switched off, nothing is cut. The cut changes no rise, going, headroom, inner end or tread. | With either off, no string is given a height to be cut at. | That the strings' shapes are then as they were, and that the cut changes none of those figures. |

Two more things are proved. A stair that's said to fit has no rise, going, headroom figure or inner end
figure past your limits. And no step's figure is less than the "Least headroom" or the "Narrowest inner end".

**Checked at run time:** each number's range, and that the flights and turns make a route, whenever a
design is typed, opened or read from the browser's storage.

**Also only tested:** that a stair within your limits is said to fit, steps in walls,
the floor at the foot, the treads, the strings' shapes, their boards and templates, dragging and touch,
undo, the search, saving, and all that the page draws or says.

Generated tests use two kinds of stair: any that the page accepts, and lifelike ones, with a going of
220 to 290 and usually the opening's edge across a winder. They compare the walking line, each headroom
and each inner end with a slow survey (rules/survey.tests), to the millimeter or better. They check
that the steps cover the flights and turns, that no edges cross, that a tread is its step and one
nosing strip, that it fits its board with none smaller at any whole degree, and that its template
isn't mirrored. Tight half turns are also tried with the opening's edge across their well, and nosing
strips on goings of up to 390. With strings, they probe for timber in and around every housing, measure
from each housing to the sawn edges, and walk round each string to find the walls and the ceiling.
They compare each string that's cut with the whole one, sawn through at the level. Others part any edge
at each of its bends, check that every letter points to its corner, give the search straight stairs of
any steepness, and put three fingers on the plan at random.

## How things are measured

The brief leaves these open, so they were decided here.

- **The going** is from one front edge to the next, along the walking line, and so round the curve in
  a turn. The line is in the middle unless you place it, and always is on a stair that turns both ways.
- **Headroom** is plumb from the pitch line to the ceiling, at the worst place across the step's whole
  width. The first step also answers for the stride up to it. The ceiling upstairs isn't checked.
  Over a tapered step, the pitch line climbs in proportion to the distances from its two edges' lines,
  and no step is given more headroom than someone on the walking line has.
  If the going is longer than a turn's quarter circle, any ceiling over such a step counts as reaching
  its back, which may understate the headroom by up to a rise.
- **The inner end** is the least distance between a step's front edge and the next. On a slanting step
  that's less than its length along the string, so it's stricter than some regulations.
  Headroom and inner ends are rounded down to whole millimeters, overlooking a hundredth.
- **Fanning** tapers the same number of extra steps on each side of a turn, as far as the flights
  allow. Auto takes the fewest that meet your limit, up to six, or else the number that comes closest.
- **The nosing** is one strip of the tread that lies under the next step. It follows the strings, and
  stops at that step's back edge. If the going is over 400, or longer than a turn's quarter circle,
  it's cut off square one nosing past each end, which can leave a gap at the string.
- **A board** is the rectangle of least area round the tread and its nosing, rounded up to whole
  millimeters, unless you keep the grain along the front edge. Nothing is added for sawing.
  The top tread stops at the opening's edge, and a last rise reaches the floor.
- A stair has up to two quarter turns, at least 100 mm apart. A third could take it over itself, and a
  landing would break the rule of equal depth. The room and the opening are rectangles. Newels and
  rails aren't drawn, and the first limits are only examples.
- **A corner's letter** is nearer to its own corner than to any other, or has a line to it. None is left
  out, and each keeps clear of the outline, the other letters, their lines and the captions.
- **A side's figure** is drawn only where it's clear of the lines, the letters and the other figures.
  The table has every side.
- **"Fan more steps"** is advised only if a higher setting would taper more of them, and deepen the
  narrowest inner end.

## Strings

They're off at first, and in any design that was saved before there were strings. Switching them on
moves nothing: the width is clear between them, and they stand outside it.

- **Each flight has one on each side,** from Left 1 and Right 1 at the foot. Its face runs to the turn's
  inner or outer corner, and is mitred to the next. A side with no length has no string, and the others
  keep their numbers. The string beside such a side has nothing to be mitred to, and is cut square.
- **A housing** is wherever a tread's end meets a face, nosing included. Its top is at the step's height,
  and it's as high as the tread is thick. An end that's under 0.05 long is a tip, and has none.
- **A tongue** fills each housing, square to the face. At an inner corner two tongues meet on the mitre.
  At an outer one they leave a notch, as deep as the housings. A tread's board includes its tongues.
- **A string's edges** stay at least the margin from every housing, in any direction. On a straight stair
  they're the closest two parallel lines that do, up to any cut at the head. On any other they bend with
  the steps, leaving out bends of 3 or less, and meet the next string's on the face. From there they run
  level through an outer mitre. Behind an inner one they keep their own slopes, so the backs may need
  trimming. The stair's two ends are cut plumb, and whatever would be below the lower floor is cut off level.
  Those cuts aren't edges, and have no margin.
- **Cut the head level** saws off whatever is above one level, from 0 to 300 below the upper floor, on
  every string that reaches above it, in any flight. The rest of each outline stays where it is. The
  room, the drawings, the templates, the boards, the checks and the search all have the strings as cut.
  It's off at first, and in any design that was saved before it, and its size is kept while it's off.
- **The cut is never lower than the margin above the top tread,** since it's part of the top edge. If you
  ask for a lower one, it's held there, and the page says so by the field and on each cut string's sheet.
  It's then held for all the strings, so that their edges still meet at the mitres.
- **A string's board** is always the rectangle of least area, mitres included.
- **A string is named** if any of it is in a wall, or else if it rises above the ceiling outside the
  opening. A half turn's well has to be as wide as two strings. Touching is allowed.
- **With no top flight,** the last inner string stands past the opening's edge, and so is named, unless
  it's cut off no higher than the ceiling.
- Dragged flights cling by the strings' outsides, and the search leaves room for them. If the cut can be
  as low as the ceiling, it also tries the treads against the opening's edges, and so takes longer.

## The code

In site/src, geometry/ and rules/ are plain functions, with the claims. Begin at rules/stair.stet,
and for the strings at rules/faces.stet, housings.stet and strings.stet, in that order.
workshop.stet, gesture.stet and typing.stet hold the state, and views/ draws it.

The page uses Stet's look, data_table, undo, uploads, icons, dialog, tabs, toasts, tooltips and
shortcuts. It leaves out these parts:

- zoomable, since its drag and arrow keys pan, and on the plan those move the stair
- panes, since the page is one sheet that scrolls and prints, and panes fill a fixed parent
- sortable, since flights and turns have to alternate. Its drag helper makes a finger rest on a
  piece first, to leave it free to scroll, which the plan doesn't need
- menus, since all the commands fit in one row
