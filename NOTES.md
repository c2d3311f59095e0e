# Notes

## Open questions about the spec
None.

## Rules that must always hold
1. An edge pixel never leads to two screens.
2. If I cross an edge and come straight back, I land within one pixel of the coarser screen from
   where I left.
3. The pointer keeps its real height when it crosses, and never jumps over or through a monitor.
4. At any scales, no two screens overlap in the exported arrangement, and it joins the same screens
   as the crossings do.
5. Every screen that I can't reach is named, and no other is.
6. No two monitors stand in the same place on the desk, frames included.
7. A desk that I've measured isn't lost or overwritten without my being told.
8. Any two screens that touch in the arrangement have either a crossing or an extra contact on that
   side, and never both. An extra contact covers just the pixels that lie in the touching points.
9. A crossing is marked as in the arrangement just where the pointer can really cross there, from at
   least one of its own pixels: one that lies in a point which touches the other screen.
10. A scale never changes where the pointer should cross. The crossings' pixels, the dead ends, the
    pen and the unreachable list are the same at any scales.
11. The pointer never leaves a screen by a guarded pixel.
12. A corner guard of 0 guards nothing, and changes no crossing, dead end or position.
13. No two screens are exported the wrong way round without my being told.
14. Making room never pushes a monitor under the desk, or further under.

## Other rules that a user would notice
- A corner pixel is one pixel on each of two edges, so it can lead to a different screen by each. It's
  guarded on each edge separately, so a guard of about half a pixel can hold it on one alone.
- Monitors face each other across no more than the desk's *widest gap*, measured between frames,
  which starts at 100 mm.
- Reach is from the main screen, which is the first in the desk.
- An edge pixel faces whatever is straight out from its centre. If that's a frame, or nothing, it's
  a dead end: the pointer isn't pulled up or down to the nearest picture.
- An edge pixel whose centre faces the guarded length of another screen's edge is a dead end too,
  even far from its own corners. Landing there would break rule 2, and landing beside it rule 3.
- A facing stretch with under three pixels on either screen, once the guard is taken off, is a dead
  end, since rounding on one so short could break rule 2.
- A frame has one width on all four sides. Monitors stand in one plane, and turn by quarter turns
  about their lower left corner.
- Lengths are in tenths of a millimetre. So that sums can't overflow, a picture's side is 1 mm to
  100 m and 1 to 1,000,000 pixels, a frame, the widest gap or the corner guard is at most 100 m,
  and a position is within 1 km of 0.
- An arrow stops a monitor against another's frame. One that has no room to turn or grow is moved
  to the nearest free place that keeps rule 14, by distance across plus distance up or down, with a
  warning. That place can be a whole screen away. A typed position that overlaps is refused instead.
  Arrows, snaps and typed positions may go under the desk.
- Any key but `r` ends a run of turns, even one that does nothing. Each turn is undone by itself.
- A new monitor starts as a copy of the selected one, scale included, in the first room to its
  right. The first has a scale of 100.
- A desk that was saved without scales has them all at 100, and gains `scale_percent` only when it's
  next changed. Likewise, one without a corner guard has it at 0, and then gains `corner_guard_mm`.
- Matching names a monitor as held even if it was at that limit already, and counts only the scales
  that changed. One that's rounded to exactly 100 or 400 isn't held. If no scale changes, the notice
  says so, but nothing is saved and there's no step to undo.
- Matching rounds every scale but the selected one's, so the twin of a monitor at 110 gets 100.
- The selected monitor's details wrap, so a long name can't hide its scale. While the pen is out,
  that line gives the pen's position instead.
- Making a screen the main one swaps it with the first in Tab's order.
- A run of arrow moves is undone as one. Undo doesn't outlast the session.
- Like a letter, any other key but Esc that comes at once after Esc counts as Alt.
- A move of the pen ends as soon as it has crossed, so the opposite arrow comes straight back.
- The list of unreachable screens takes the rows that it needs from the map. If the terminal is too
  small even so, it ends in an ellipsis, and the export has the whole list.
- In the arrangement, a crossing is lined up by the middle of the points that its pixels lie in.
- In the arrangement, height comes before keeping every crossing, so rows of mismatched monitors
  often lose one between them. Both are given up where they'd put two screens the wrong way round,
  and then any screen that's joined to those two may move.
- In the arrangement, side-by-side screens whose tops or bottoms are within a tenth of their height
  of each other are made flush, if that lets more of the facing screens touch or lines them up
  better.
- In the arrangement, screens that can't be reached stand 200 points to the right of the rest.
- The `v` view's heading counts a crossing as kept only if it's in the arrangement both ways, and
  counts each pair of screens in an extra contact once. Its worst jump is the largest on any
  screen's lines, so it takes in unreachable screens and crossings that only work one way.
- In that view, an edge's line names its extra contacts and then its crossings. A crossing is lost
  there if the direction that leaves the selected screen is. Otherwise its jump is the worst along
  all that the two screens share, between the centres of facing points.
- Screens that touch and have a crossing on that side are no extra contact, even if it's lost, and
  even where they touch beyond its pixels, as they do at a guarded corner.
- If the desk can't be saved, or something else has changed its file, a warning stays on the screen.
  If that's still so on quitting, the desk is printed, and the exit code is 1.
- The desk's file is compared byte for byte, so the same desk laid out differently counts as a
  change. A file that can no longer be read brings up the warning too. No rescue copy is written.
- A removed file is written again byte for byte, if the desk hasn't changed since.
- A new desk that has no file and no change has nothing to lose. So it writes nothing, and gives no
  warning if something else makes the file.
- The export is JSON. Quitting doesn't warn that it's older than the desk.
- An export only replaces an empty file or an earlier export, with or without `extra_contacts` and
  scales. An empty desk isn't exported.
