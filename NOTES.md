# Notes

## Open questions about the spec
None.

## Rules that must always hold
1. An edge pixel never leads to two screens.
2. If I cross an edge and come straight back, I land within one pixel of the coarser screen from
   where I left.
3. The pointer keeps its real height when it crosses, and never jumps over or through a monitor.
4. The pointer never leaves a screen by a guarded pixel. A corner guard of 0 guards none.
5. A scale never changes the crossings' pixels, the dead ends, the pen or the unreachable list.
6. Every screen that I can't reach is named, and no other is.
7. At any scales, the exported arrangement has no overlaps, joins the same screens as the crossings
   do, and has no two the wrong way round without my being told.
8. The export says truly where the arrangement lets the pointer through. Two screens that touch have
   either a crossing or an extra contact on that side, and never both. An extra contact covers just
   the pixels that lie in the touching points, and a crossing is marked as in the arrangement just
   if one of its own pixels does.
9. No two monitors stand in the same place on the desk, frames included.
10. Making room never pushes a monitor under the desk, or further under.
11. A desk that I've measured isn't lost or overwritten without my being told.

## Other rules that a user would notice
### Measuring and placing
- A frame has one width on all four sides. Monitors stand in one plane, and turn by quarter turns
  about their lower left corner.
- Lengths are in tenths of a millimetre. So that sums can't overflow, a picture's side is 1 mm to
  100 m and 1 to 1,000,000 pixels, a frame or the widest gap is at most 100 m, and a position is
  within 1 km of 0.
- A new monitor starts as a copy of the selected one, scale included, in the first room to its
  right. The first has a scale of 100.
- The main screen is the first in Tab's order, and `m` swaps the selected one with it.
- An arrow stops a monitor against another's frame, and a typed position that overlaps is refused.
  Arrows, snaps and typed positions may go under the desk.
- A monitor that has no room to turn or grow is moved, with a warning. The nearest free place is
  judged by distance across plus distance up or down, and can be a whole screen away.
- A run of arrow moves is undone as one. Tab, Esc outside a form, another view, an undo or any other
  change to the desk ends it. Undo doesn't outlast the session.
- Each turn in a run starts from where the monitor first stood, and is undone by itself. Any key but
  `r` ends the run, even one that does nothing.
- Matching counts only the scales that changed, but names a monitor as held even if it was at that
  limit already. If none changes, nothing is saved and there's no step to undo. The selected scale
  isn't rounded, so the twin of a monitor at 110 gets 100.

### Crossing
- An edge pixel faces whatever is straight out from its centre. If that's a frame, or nothing, it's
  a dead end: the pointer isn't pulled up or down to the nearest picture.
- A corner pixel is guarded on each of its edges separately, so a guard of about half a pixel can
  hold it on one alone.
- A move of the pen ends as soon as it has crossed, so the opposite arrow comes straight back.

### The arrangement
- A crossing is lined up by the middle of the points that its pixels lie in. Height comes before
  keeping every crossing, so rows of mismatched monitors often lose one between them.
- To put two screens the right way round, any screen that's joined to them may move.
- Side-by-side screens whose tops or bottoms are within a tenth of their height of each other are
  made flush, if that lets more of the facing screens touch or lines them up better.
- Screens that can't be reached stand 200 points to the right of the rest.

### The screen
- `v` and `x` count a crossing as kept only if it's in the arrangement both ways, and count each
  pair of screens in an extra contact once. The worst jump is the largest on any screen's lines, so
  it takes in unreachable screens and crossings that only work one way.
- In `v`, an edge's line names its extra contacts and then its crossings. A crossing is lost there
  if the direction that leaves the selected screen is. Otherwise its jump is the worst along all
  that the two screens share.
- The selected monitor's details wrap, so a long name can't hide its scale. While the pen is out,
  that line gives the pen's position instead.
- The list of unreachable screens takes the rows that it needs from the map. If the terminal is too
  small even so, it ends in an ellipsis, and the export has the whole list.

### The files
- The desk's file is compared byte for byte, so the same desk laid out differently counts as a
  change. A removed file gets the same bytes back, if the desk hasn't changed since.
- A file that has no `scale_percent` or `corner_guard_mm` gains them when the desk is next changed.
- A new desk that has no file and no change has nothing to lose. So it writes nothing, and gives no
  warning if something else makes the file.
- An export only replaces an empty file or an earlier export, with or without `extra_contacts` and
  scales. An empty desk isn't exported.
