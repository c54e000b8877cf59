# Winding Stair Setting Out

This page is for a stair builder who has one floor height, one opening and very little room. It fans
the steps round the turns, checks them against his own limits, and draws each tread on the smallest
board that it needs. It can also set out the strings, which are the boards at each side that carry the
treads. It runs in the browser, with no server.

## Running it

The page is written in Stet, whose pages are experimental, and it has only been tried in Chromium.

    stet run --watch    # serves it at http://127.0.0.1:8080, and needs Node 22.15 or later
    stet prove          # proves the claims
    stet test           # runs the tests
    stet release        # writes the site to site/dist

## From a house to a template

The page first opens with a sample stair, in a room of 3600 × 2900. This example starts from there.
All lengths are in millimeters, and Enter finishes an entry.

1. **Enter the house.** Under **House**, set "Floor to floor" to 2850, and the opening's "Left to right"
   to 2800 and "Top to bottom" to 1400. Leave **Limits**, where you say what you'll accept, as it is.
   The page says "Step 3 is short of 2000 headroom."
2. **Press Find a fit.** It says "Found 1 shape that fits". Choose "Quarter turn right", which has
   "15 rises of 190, going 250.0". The plan now has flights of 883 and 1950, and the page says "It fits."
3. **Switch on Strings,** under **Stair**. They stand outside the treads, so the page says "Left 1 and
   Left 2 are in the wall."
4. **Press Find a fit again,** and choose "Quarter turn right". The stair moves out from the walls, with
   flights of 933 and 1900, and fits. Its least headroom is 2076, and its narrowest inner end is 105.
5. **Read the cutting list,** which comes to "18 boards, 8.85 m², 0.397 m³". Step 6 needs a board of
   1337 × 444, and Left 2 needs one of 3449 × 477 × 50. **Download CSV** saves the list.
6. **Press Template** on step 6's sheet, below the list. That saves step-6.svg, which is 1357 by 464 and
   has the tread on its board at full size. Every step and string has such a sheet, and **Print** prints
   them with the other drawings.

You can also shape the stair yourself. Drag a flight, a turn or the foot on the plan, or add turns and
type exact lengths under **Stair**. The design is kept in the browser, and **Save** and **Open** keep it
as a file. Ctrl+Z undoes a change, or an entry that's still being typed.

## What is proved, and what is only tested

The rules use these words.

- A **rise** is the height from one step to the next, and a **tread** is the board that a step is made
  of. Its **nosing** is the strip of it that lies under the next step.
- The **walking line** is the line that people follow up the stair. The **going** is the distance along
  it from one step's front edge to the next, and so it goes round the curve in a turn.
- A **winder** is a tapered step. A step's **inner end** is the least distance between its front edge and
  the next. The **well** is the gap between the flights of a half turn.
- **Headroom** is measured plumb to the ceiling from the **pitch line**, which joins the front edges.
- A **housing** is a slot in a string's **face**, which is its side toward the treads. A tread's
  **tongue** fills it. The **margin** is the least timber between a housing and the string's edge.
- The **cut** saws the strings off level at the stair's **head**, which is its top end.
- A step or a string is **named** when the page lists it as a fault. A stair **fits** if it has no fault.

The proofs are about the figures that are worked out. They don't cover how the page draws or prints them,
or a calculation that stops with an error.

| Rule | What is proved | What is only tested |
|-|-|-|
| The rises add up exactly to the floor height, and differ by at most a millimeter. | All of it is, and each step's height is the sum of the rises up to it. | |
| Every step has the same depth along the walking line. | The goings are equal, and add up to the walking line's length, to within 0.03 mm. Each step begins where the last one ends. | Tests check where the line lies on the plan, and that the steps' edges cross it a going apart. |
| Any step that's short of headroom is named. | A step is named if its headroom figure is under your limit, and not otherwise. Every step with a corner under the ceiling has such a figure, which is between the clear height over its own tread and that over the next. | Tests check the step's outline, the exact figure within that one rise, and the headroom over the stride up to the first step. |
| Any step that's too narrow at its inner end is named. | A step is named if the distance measured between its own two edges is under your limit, and not otherwise. | Tests check how that distance is measured and rounded. |
| A stair doesn't fit if its treads are thicker than its lowest rise. Equal is allowed. | All of it is, with strings or without. In a stair that fits, no tread reaches below the top of the one beneath, or the floor. | |
| Every tread's end has its housing, at its step's height and exactly its tongue's size, and there's no other housing. | Wherever a tread was found to meet a string, there's a housing, and there's no other. Each is at its step's height, and as high as a tread is thick. | Tests check where a tread meets a string, and that its tongue has the housing's shape. |
| No housing comes nearer than the margin to its string's top or bottom edge. | The height of the cut is at least the margin above every housing. No other edge is covered. | Tests check the margin to the edges as they're sawn. |
| A stair that's said to fit has no string in a wall or the upper floor. | Any string that's found in a wall or the upper floor is named, and the stair isn't said to fit. A string is always found if a corner of it on the plan is past a wall. No stair fits with a well narrower than two strings. | Tests check which strings a stair has, where they stand, which of them strike the upper floor, and that no other is named. |
| With the head cut level, every string that reaches above the level is cut off there. | The level is the one that you asked for, unless that's lower than the margin above the top tread, when it's raised to just that. No string's top edge is left above it, to within 0.01 mm. | Tests check that nothing more is cut off, and that the drawing, the template and the board all have the shape as it's cut. |
| With the cut or the strings switched off, nothing is cut. The cut changes no rise, going, headroom, inner end or tread. | With either off, no string is given a height to be cut at. | Tests check that the strings' shapes are then as they were, and that the cut changes none of those figures. |

Two more things are proved. A stair that's said to fit has no rise, going, headroom figure or inner end
figure past your limits. And no step's figure is less than the "Least headroom" or the "Narrowest inner end".

Whenever a design is typed, opened or read from the browser's storage, the page checks each number's
range, and that the flights and turns make a route.

The rest is only tested. That includes whether a stair within your limits is said to fit, steps in walls,
the floor at the foot, the treads, the strings' shapes, their boards and templates, dragging and touch,
undo, the search, saving, and all that the page draws or says. One test follows the example above.

Generated tests use two kinds of stair: any that the page accepts, and lifelike ones, with a going of
220 to 290 and usually the opening's edge across a winder.

- They compare the walking line, each headroom and each inner end with a slow survey
  (rules/survey.tests), to the millimeter or better.
- They check that the steps cover the flights and turns, that no edges cross, that a tread is its step
  and one nosing strip, that it fits its board with none smaller at any whole degree, and that its
  template isn't mirrored.
- They try tight half turns with the opening's edge across their well, and nosings on goings of up to 390.
- With strings, they probe for timber in and around every housing, measure from each housing to the sawn
  edges, and walk round each string to find the walls and the ceiling. They compare each string that's
  cut with the whole one, sawn through at the level.
- Others part any edge at each of its bends, check that every letter points to its corner, give the
  search straight stairs of any steepness, and put three fingers on the plan at random.

## The finer points

The brief leaves these open, so they were decided here.

### Measuring the steps

- **The walking line** is in the middle unless you place it, and always is on a stair that turns both ways.
- **Headroom** is taken at the worst place across the step's whole width. The first step also answers for
  the stride up to it. Over a winder, the pitch line climbs in proportion to the distances from its two
  edges' lines, and no step is given more headroom than someone on the walking line has.
- **The inner end** of a slanting step is less than its length along the string, so it's stricter than some
  regulations. Headroom and inner ends are rounded down to whole millimeters, overlooking a hundredth.
- **Fanning** tapers the same number of extra steps on each side of a turn, as far as the flights allow.
  Auto takes the fewest that meet your limit, up to six, or else the number that comes closest. "Fan more
  steps" is advised only if a higher setting would taper more of them, and deepen the narrowest inner end.
- **The nosing** is one strip, which follows the strings, and stops at the next step's back edge. The top
  tread stops at the opening's edge, and a last rise reaches the floor.
- **A board** is the rectangle of least area round the tread and its nosing, rounded up to whole
  millimeters, unless you keep the grain along the front edge. Nothing is added for sawing.

### Strings

Strings and the cut are off at first. Switching strings on moves nothing, since the stair's width is
clear between them.

- **Each flight has one on each side,** from Left 1 and Right 1 at the foot. Its face runs to the turn's
  inner or outer corner, and is mitred to the next. A side with no length has no string, and the others
  keep their numbers. The string beside such a side has nothing to be mitred to, and ends square.
- **A housing** takes in the tread's nosing. An end that's under 0.05 long is a tip, and has none.
- **A tongue** is square to the face. At an inner corner two tongues meet on the mitre. At an outer one
  they leave a notch, as deep as the housings. A tread's board includes its tongues.
- **A string's edges** keep the margin in any direction. On a straight stair they're the closest two
  parallel lines that do, up to any cut at the head. On any other they bend with the steps, leaving out
  bends of 3 or less, and meet the next string's on the face. From there they run level through an outer
  mitre. Behind an inner one they keep their own slopes, so the backs may need trimming.
- **The stair's two ends** are sawn plumb, and whatever would be below the lower floor is sawn off level.
  Those aren't edges, and have no margin.
- **Cut the head level** takes one level, from 0 to 300 below the upper floor, for the strings of every
  flight. The rest of each outline stays where it is. The room, the drawings, the templates, the boards,
  the checks and the search all have the strings as cut. Its size is kept while it's off.
- **A cut that's raised to keep the margin** is raised for all the strings, so that their edges still
  meet at the mitres. The page says so by the field, and on each cut string's sheet.
- **A string's board** is always the rectangle of least area, mitres included.
- **A string is named** if any of it is in a wall, or else if it rises above the ceiling outside the
  opening. Touching is allowed, there and in the well. With no top flight, the last inner string stands
  past the opening's edge, and so is named, unless it's cut off no higher than the ceiling.

### Working on the page

- **Dragged parts** cling to the walls and the opening's edges, by the outsides of any strings. Escape
  cancels a drag. The arrow keys move a handle by 10 mm, or by 1 mm with Shift.
- **A finger** that strays less than 10 pixels is a tap. A second finger, anywhere on the page, puts back
  any drag, and nothing moves until all are lifted.
- **Find a fit** tries straight, quarter-turn, half-turn and S-shaped stairs, with rises up to your own
  limit. Of those that fit, it puts the easiest first, going by a pace near 630, low rises and deep inner
  ends. A pace is two rises and a going. It leaves room for strings, and if their cut can be as low as the
  ceiling, it also tries the treads against the opening's edges.
- **A corner's letter** is nearer to its own corner than to any other, or has a line to it. None is left
  out, and each keeps clear of the outline, the other letters, their lines and the captions.
- **A side's figure** is drawn only where it's clear of the lines, the letters and the other figures.
  The table has every side.
- **A file** that lacks any of its measurements is refused. But a design that says nothing at all of
  strings, or of the cut, was saved before the page had them, and opens with them off.

## Limits

- **A stair has up to two quarter turns,** at least 100 mm apart. A third could take it over itself, and a
  landing would break the rule of equal depth. The room and the opening are rectangles, and the limits
  that the page starts with are only examples.
- **You choose where to arrive, and nothing upstairs is checked.** Only the room below is measured. A
  stair that arrives at a wall still fits, and the ceiling upstairs, such as a sloping roof, isn't known.
- **Very long winders aren't exact.** A turn's quarter circle is 314 for a walking line 200 from the inner
  edge. If the going is longer than that circle, any ceiling over a winder counts as reaching its back,
  which may understate its headroom by up to a rise, and name it wrongly. Then, and on any going over 400,
  the nosing is sawn off square one nosing past each end, which can leave a gap at the string.
- **An inner end limit of 0 allows a tread that's housed at one end only.** A winder can then come to a
  tip, and the stair is still said to fit.
- **A cut that's raised higher than you asked still gets "It fits".** The verdict, the CSV and the
  templates don't say that it was raised.
- **The search may miss a fit,** so "No fit found" doesn't mean that there is none. It keeps your width
  and arrival, and tries likely places and your own stair, but not every place.
- **A high rise limit slows the search,** and so does a cut as low as the ceiling.
- **Risers are pictured, and not set out.** "In the room" draws them, but the cutting list has none, and
  the strings have no housings for them. Newels and rails aren't drawn.
- **Two letters' lines can cross** where corners huddle within a few millimeters.
- **The printed cutting list doesn't give the treads' thickness.** That's on each step's sheet, and in
  the CSV.
- **The printout doesn't say where the stair stands.** It lacks the opening's distances from the walls,
  and how far along its edge the stair arrives.
- **Two entries are changed without a notice.** Choosing another edge to arrive at sets "Along that edge"
  to 0, and a flight that's too short is lengthened, as from 80 to 100 between two turns.
- **All tabs share one design.** A change in one tab, or a file that's opened there, replaces it in the
  others, which can't undo that. Save a job as a file before you open another.

## The code

The code is in site/src, and each file's tests are beside it.

- **geometry/ and rules/** are plain functions, with the claims. Begin at rules/design.stet and
  stair.stet. Then checks.stet finds the faults, and fitting.stet is the search.
- **A tread's shape** comes from rules/treads.stet. For a string's, read faces.stet, housings.stet,
  strings.stet and string_boards.stet, in that order. Both are a `Shape` on the smallest board, which
  boards.stet finds, and marks.stet measures their corners.
- **workshop.stet, gesture.stet and typing.stet** hold the state. design_file.stet saves and opens files,
  and lists what each version added to them.
- **views/** draws the page. The steps' and the strings' sheets share sheet_parts.stet,
  shape_drawing.stet and template.stet.
- **The tests** share their stairs in rules/samples.tests, and their ways to read the page in
  views/helpers.tests. The spec functions and rules/survey.tests are second copies on purpose, so keep
  them apart from the code that they check.

The page uses Stet's look, data_table, undo, uploads, icons, dialog, tabs, toasts, tooltips and
shortcuts. It leaves out four parts.

- zoomable pans with a drag or the arrow keys, and on the plan those move the stair.
- panes fill a fixed parent, and the page is one sheet that scrolls and prints.
- sortable would reorder flights and turns, which have to alternate. Its drag helper makes a finger rest
  on a piece first, to leave it free to scroll, which the plan doesn't need.
- menus aren't needed, since all the commands fit in one row.
