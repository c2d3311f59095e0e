# Notes

## Open questions about the spec
- **Is a corner pixel one edge pixel, or two?** It's taken as two, one on each of its edges. In a
  grid, a corner leads to one screen sideways and to another downward. Shutting one of those ways
  would make the pointer stick in the corner.
- **How far apart can two monitors stand and still face each other?** The spec doesn't say, and
  without a limit the pointer would shoot across the desk through any slit between two frames. So
  each desk has a *widest gap*, measured between frames, which starts at 100 mm and can be changed.
- **Reached from where?** From the main screen, which is the first in the desk.
- **What reads the export?** No format is named, so it's JSON, which README.md describes.

## Rules that must always hold
1. An edge pixel never leads to two screens.
2. If I cross an edge and come straight back, I land within one pixel of the coarser screen from
   where I left.
3. The pointer keeps its real height when it crosses, and never jumps over or through a monitor.
4. No two screens overlap in the exported arrangement.
5. Every screen that I can't reach is named, and no other is.
6. No two monitors stand in the same place on the desk, frames included.
7. A desk that I've measured isn't lost or overwritten without my being told.
