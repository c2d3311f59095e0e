# Many Monitor Desk Map
On a desk of mismatched monitors, the pointer jumps as it goes from one screen to the next, and is easily lost. This terminal program is for the technician who sets up such a desk. You place the monitors as they really stand, and it works out the *crossings*, where the pointer should pass between screens so as to keep its real height. The rest of each edge is a *dead end*.

You can try the crossings with a test pen, and export them. The export also has an *arrangement*, which is one rectangle for each screen, as a system's display settings need. That can only approximate the crossings, so the program tells you where it falls short.

## From a desk to an export
**1. Open a desk.** Run these commands in the project's folder. The first file is the desk, which is saved as you work, and the second is where the export will go.

    stet build
    cp examples/trader.json tmp/desk.json
    tmp/main tmp/desk.json tmp/export.json

The map shows a trader's six monitors. Orders is selected, and the lines below the map say where the pixels of its edges lead.

    Desk map                               ┄┄ crossing  ━━ dead end  ╍╍ some of each
                      ┌━━━━━━━━━━━━━━━━━┐ ┌━━━━━━━━━━━━━━━━━━┐
                      ┃                 ┆ ╏                  ╏ ┌━━━━━━━━━━━━┐
                      ┃      News       ┆ ┆       Risk       ┆ ┆            ┃
                      ┃    1920×1200    ┆ ┆    2560×1440     ┆ ┆    Mail    ┃
                      ╏                 ┆ ╏                  ┆ ┆ 1280×1024  ┃
           ┌━━━━━━━━━┐└┄┄┄┄┄┄┄┄┄┄┄┄┄┄┄┄┄┘ └┄┄┄╍╍┄┄┄┄┄┄┄┄┄┄┄┄┄┘ ╏            ┃
           ┃         ╏┌╍┄┄┄┄┄┄┄┄┄┄┄┄┄┄┄┄╍╍┄┄┄┄┐                └┄┄┄┄╍━━━━━━━┘
           ┃         ┆┆                       ╏ ┌┄┄┄┄┄┄┄┄┄┄┄┄┄╍╍┄┄┄┄┐
           ┃  Chat   ┆┆       [Orders]        ┆ ┆                   ┃
           ┃1080×1920┆┆       3840×2160       ┆ ┆      Charts       ┃
           ┃         ┆┆         main          ┆ ┆     2560×1440     ┃
           ┃         ┆┆                       ╏ ┆                   ┃
           ┃         ╏└━━━━━━━━━━━━━━━━━━━━━━━┘ └━━━━━━━━━━━━━━━━━━━┘
           └━━━━━━━━━┘
    Every screen can be reached from Orders.
    Orders  708.5×398.5 mm, frame 9, 0°, left 360, up 80, scale 100%
      left    0-2159 → Chat
      right   0-179 dead end  180-2002 → Charts  2003-2159 dead end
      top     0-32 dead end  33-2841 → News  2842-3020 dead end  3021-3839 → Risk
      bottom  0-3839 dead end

**2. Place the monitors.** Press `k` to raise Orders by 10 mm, and its right edge now has `235-2056 → Charts`. Press `u` to undo that. For a desk of your own, name a new file, and press `a` to add each monitor. Give its resolution and its picture's size as they are before any rotation. The size is a diagonal in inches, such as `27`, or is in millimetres, such as `597.7x336.2`.

**3. Try the pen.** Press `p` to put the pen in the middle of Orders, and then `L` to run it over the right edge.

    Crossed Orders 1080 → Charts 711, 0.07 mm out of line. Straight back is 1080.

Press `h` to come back, and `p` to put the pen away.

**4. Check the arrangement.** Press `v` to see it, and `v` again to return.

    Pixel arrangement  keeps 7 of 9 crossings, with a worst jump of 272 mm

The jump is large because the monitors' pixels differ in size. If your system arranges screens by their scaled size, you can cure most of it. Press `e`, press Tab seven times to reach Scale, type `150` and press Enter. Then press `s` to match the other scales to that one, and `v` to look again.

    Pixel arrangement  keeps 8 of 9 crossings, with a worst jump of 46 mm

**5. Export.** Press `x` to write the file, and `q` to quit.

    Exported to tmp/export.json, with 1 crossing lost (see v).

## The keys
| Key | What it does |
|-|-|
| `a`, `e`, `d` | Add, edit or delete a monitor. |
| Tab, Shift-Tab | Select another monitor. |
| Arrows or `hjkl` | Move it by a step, which `+` and `-` change. |
| Shift-arrows or `HJKL` | Snap it flush or level with the next monitor, jumping over any in the way. |
| `r` | Rotate it. If it has no room, it goes to the nearest free place, but never under the desk, or further under. Four presses in a row put it back. |
| `m` | Make it the main screen, from which the others should be reachable. |
| `g` | Set the widest gap between frames that the pointer crosses, which starts at 100 mm. |
| `c` | Set the corner guard, which starts at 0 mm. |
| `s` | Match every other monitor's scale to the selected one's. |
| `u` | Undo. |
| `p` | Take the test pen. Arrows move it, and Shift-arrows run it to the edge and across. |
| `v` | View the arrangement, with its jumps, its lost crossings and its *extra contacts*, where two screens touch that have no crossing on that side. |
| `x` | Export. It counts lost crossings and extra contacts, and names screens that are unreachable or the wrong way round. |
| Esc | Cancel a form, or leave the pen or the arrangement. |
| `q` | Quit. |

Alt with a letter never closes a form or runs a command. In a field, Alt-B and Alt-F move by a word, and Alt-D deletes one. Terminals send Alt as Esc, so any key but Esc that comes within 50 ms after Esc counts as Alt. A script that types Esc has to pause after it.

## The finer rules
### Saving
The desk's file is watched from the moment that it's opened. If something else changes it, or it can't be read or saved, "Not saved" appears within two seconds, and other contents are left alone. The warning goes if the file is put back. Quitting under the warning prints the desk and exits with 1, but no other copy is kept. A removed file is written again, and one that nobody has changed is never rewritten. A change can go untold if it comes while the program is suspended, or in the last two seconds before the terminal closes.

### The corner guard
A pointer that's thrown at a close button can slip onto the next screen. In the example, 14 of the 24 corners let it out, and with a guard of 5 mm none does. The guard is for the whole desk, and is 0 to 100,000 mm, to one decimal place. It's saved as `corner_guard_mm`.

An edge pixel is *guarded* if its centre is nearer than the guard to either end of that edge, measured along the picture without its frame. A centre at exactly that distance is guarded only at the bottom or right end. A guarded pixel is a dead end. So is whatever faces a guarded length, and so is any stretch that has under three pixels on either screen. A large guard can therefore make a screen unreachable.

The arrangement is worked out from the crossings that the guard leaves, but it can't hold the pointer in a corner. Wherever two screens touch in it, the pointer gets through.

### Scales and points
A scale is a whole percentage from 100 to 400, and only changes the arrangement, which is measured in *points*. A 3840×2160 monitor at 150% is 2560×1440 points. **For a system that arranges real pixels, leave every scale at 100.**

A side of `n` pixels has `m` points, which is `n * 100 / scale`, rounded to the nearest with halves up, and at least 1. Its pixel `p` lies in point `(2 * p + 1) * m / (2 * n)`, rounded down. A *jump* is the real distance, along the edge, between the centres of two points that face each other.

Matching gives each other monitor the selected one's scale, times its own density, divided by the selected one's, to the nearest 25 with halves up. A density is columns over the picture's width, before rotation. A scale that comes out under 100 or over 400 is held at that limit, and the notice names the monitor. One `u` undoes it all.

### The wrong way round
Two screens are *the wrong way round* if a crossing leaves one of them by some side, and the arrangement has the other wholly beyond the opposite side, touching or not. Avoiding that comes before keeping heights or other crossings.

The program can't always avoid it, since it only tries a few ways of building the arrangement. Those have been enough for every generated desk of up to six common monitors in rows or columns, but can fall short with more monitors or very unequal densities. Then `x` still exports, and both `x` and `v` name the two screens. Matching the scales may help. A desk that needs the extra tries takes several times as long, which shows on a wall of thousands of monitors.

## The export's format
The export is JSON, and is only written when you press `x`. Pixels count from 0 at the top or the left of a screen as it stands. Every `start` and `count` is in real pixels, at any scale.
- `unreachable` names the screens that can't be reached from the main one.
- `arrangement` has each screen's `name`, `x`, `y`, `width` and `height` in points, its clockwise `rotation`, its `scale_percent`, and its real pixels after rotation, as `columns` and `rows`. The main screen is first, at 0, 0.
- `crossings` has each crossing once in each direction. Its `from` and `to` are each a `screen`, a `side`, a `start` pixel and a `count`. `is_in_arrangement` says whether at least one of the `from` pixels lies in a point that has the `to` screen straight across from it in the arrangement, touching. So the two directions may differ.
- `dead_ends` has the rest of every edge, in the same form as `from`.
- `extra_contacts` has the places where two screens touch in the arrangement, though no crossing joins them on that side. Each is there once in each direction, with a `from` and a `to` that cover just the pixels that lie in the touching points. Meeting at a corner isn't touching.

Pixel `p` of `from` leads to this pixel of `to`, with the division rounded down:

    to.start + (2 * (p - from.start) + 1) * to.count / (2 * from.count)

## What's proved
These rules hold for every desk, at any scales and any corner guard, unless memory runs out. They start from the desk's measurements and the crossings that the program found.

**The crossings.** A system that's given only the arrangement doesn't follow these rules. There, the pointer can jump in height, and can pass a dead end or a guarded corner.
- A pixel of an edge leads to at most one other screen. A corner pixel is on two edges, and can lead to a different screen by each.
- After any crossing there's a way straight back, which lands on the same edge within one pixel of the coarser screen. Looking up where a pixel leads can't panic or run forever.
- A crossing keeps the pointer's real position along the edge to within one and a half pixels of the coarser screen. It leads to the picture that's straight out from the pixel, never through another monitor or its frame, or over more than the widest gap.
- No crossing leaves by a guarded pixel, or arrives at one.
- The screens listed as unreachable are exactly those that no chain of crossings joins to the main one, and the interface's list is never out of date.

**The arrangement.**
- It has every screen at its size in points, with the main one at 0, 0, and no two overlap.
- The pointer can get from one screen to another in it just if it can by the crossings, though it may have to go by other screens.
- The list of pairs that are the wrong way round has every such pair, and no other.
- Working it out always finishes. It can only panic if adding up positions overflows, which is checked at run time.

**The export.**
- Every edge pixel is listed exactly once, in a crossing or a dead end, and a dead end's pixels lead nowhere.
- The formula takes each pixel of a crossing to where the program's own lookup does. The other direction is listed too, and comes back within one pixel of the coarser screen.
- Each screen has its own name, size in points, rotation, scale and resolution. The positions and `unreachable` keep the rules above.
- `is_in_arrangement` and `extra_contacts` are exactly as the format describes them. One pixel is enough for `is_in_arrangement`, so the whole crossing may not work. Two screens that have a crossing on a side may also touch at a dead end there, and that isn't listed.
- The JSON text stands for exactly those values.

**The desk.**
- No two monitors on an open desk overlap or share a name, even if its file was edited by hand.
- Adding, editing or deleting a monitor, or making it the main one, loses and alters no other.
- The place that's found to make room is never under the desk, or further under than the monitor was.
- Matching gives exactly the scales described above, lists exactly the monitors that were held, and changes nothing else.

## What's only tested
Tests check the following on examples and on generated desks, but nothing proves them.
- No crossing is missed, and neighbouring dead ends are listed as one. Every edge pixel of generated desks is compared with a plain model that looks straight out from it.
- The crossings' pixels, the dead ends, the pen and the unreachable list are the same at any scales.
- The arrangement lines up the crossings well. Generated grids of equal monitors, each up to 10 mm out of place, keep every crossing. Mismatched monitors often lose some, and the arrangement isn't always the best possible.
- No two screens are the wrong way round, on thousands of generated desks of three to six common monitors.
- Positions don't overflow, on a wall of 400 monitors and on mixes of the largest and smallest resolutions and scales.
- The forms read measurements correctly, each key makes the right change to the right monitor, undo takes it back, and the pen follows the crossings. The place that's found to make room is free and the nearest, and `r` and the forms use it.
- The screen shows the right map, names, jumps and notices. On generated desks, what `v` and `x` say is compared with the export.
- Making the export doesn't panic, and `x` writes it over an earlier export but never over a desk.
- The desk is saved and read back, through a failing disk, a power cut, two copies at once, and generated sessions in which something else changes its file.
- A desk that was saved without scales or a corner guard opens at 100 and 0. The example's export is byte for byte what it was before there was a guard.
