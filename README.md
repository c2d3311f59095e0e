# Many Monitor Desk Map
Arrange monitors of different sizes as they really stand, and work out where the pointer should cross from each edge to the next. It pairs up the facing stretches of edge, marks the dead ends, lets you try the crossings with a pen, and exports them with an arrangement for the display settings that approximates them.

    Desk map                               ┄┄ crossing  ━━ dead end  ╍╍ some of each
                      ┌━━━━━━━━━━━━━━━━━┐ ┌━━━━━━━━━━━━━━━━━━┐
                      ┃                 ┆ ╏                  ╏ ┌━━━━━━━━━━━━┐
                      ┃      News       ┆ ┆       Risk       ┆ ┆            ┃
                      ┃    1920×1200    ┆ ┆    2560×1440     ┆ ┆    Mail    ┃
                      ╏                 ┆ ╏                  ┆ ┆ 1280×1024  ┃
           ┌━━━━━━━━━┐└┄┄┄┄┄┄┄┄┄┄┄┄┄┄┄┄┄┘ └┄┄┄╍╍┄┄┄┄┄┄┄┄┄┄┄┄┄┘ ╏            ┃
           ┃         ╏┌╍┄┄┄┄┄┄┄┄┄┄┄┄┄┄┄┄╍╍┄┄┄┄┐                └┄┄┄┄╍━━━━━━━┘
           ┃         ┆┆                       ╏ ┌┄┄┄┄┄┄┄┄┄┄┄┄┄╍╍┄┄┄┄┐
           ┃  Chat   ┆┆       [Orders]        ┆ ┆                   ┃
           ┃1080×1920┆┆       3840×2160       ┆ ┆      Charts       ┃
           ┃         ┆┆         main          ┆ ┆     2560×1440     ┃
           ┃         ┆┆                       ╏ ┆                   ┃
           ┃         ╏└━━━━━━━━━━━━━━━━━━━━━━━┘ └━━━━━━━━━━━━━━━━━━━┘
           └━━━━━━━━━┘
    Every screen can be reached from Orders.
    Orders  708.5×398.5 mm, frame 9, 0°, left 360, up 80, scale 100%
      left    0-2159 → Chat
      right   0-179 dead end  180-2002 → Charts  2003-2159 dead end
      top     0-32 dead end  33-2841 → News  2842-3020 dead end  3021-3839 → Risk
      bottom  0-3839 dead end

## Running it
    stet build
    cp examples/trader.json tmp/desk.json
    tmp/main tmp/desk.json tmp/export.json

The first file is the desk, which is saved as you work. Name a new file to start with an empty desk. The second is where `x` exports to.

The program watches the desk's file from the moment that it's opened. If something else changes it, "Not saved" appears within two seconds, and the other contents are left alone. Quitting then prints the desk, and exits with 1. The warning goes if the file is put back, and a removed file is written again. A file that nobody has changed is never rewritten. A change in the last two seconds before the terminal closes can go untold, and so can one while the program is suspended.

| Key | What it does |
|-|-|
| `a`, `e`, `d` | Add, edit or delete a monitor. Give its picture's size as a diagonal in inches (`27`) or in millimetres (`597.7x336.2`). Size and resolution are as on the data sheet, before any rotation. Its scale is a whole percentage from 100 to 400 |
| Tab, Shift-Tab | Select another monitor |
| Arrows or `hjkl` | Move it by a step, which `+` and `-` change |
| Shift-arrows or `HJKL` | Snap it flush or level with the next monitor, jumping over any in the way |
| `r` | Rotate it. If it has no room, it goes to the nearest free place, but never under the desk, or further under. Presses in a row each start from where it first stood, so four put it back |
| `m` | Make it the main screen |
| `g` | Set the widest gap between frames that the pointer crosses, which starts at 100 mm |
| `c` | Set the corner guard, which holds the pointer in the corners, and starts at 0 mm |
| `s` | Match every other monitor's scale to the selected one's |
| `u` | Undo |
| `p` | Take the test pen. Arrows move it, and Shift-arrows run it to the edge and across |
| `v` | View the arrangement in points, how far each crossing would jump in it, the worst jump, and its extra contacts |
| `x` | Export. It names screens that are unreachable or the wrong way round, and counts the lost crossings and extra contacts as `v` does |
| `q` | Quit |
| Esc | Cancel a form, or leave the pen or the arrangement |

Alt with a letter never closes a form or runs a command. In a field, Alt-B and Alt-F move by a word, and Alt-D deletes one. Terminals send Alt as Esc, so **a letter that comes at once after Esc, within 50 ms, counts as Alt.** A script that types Esc has to pause after it.

## The corner guard
A pointer that's thrown into a corner, at a close button or a menu, can slip onto the next screen. In the example above, 14 of the 24 corners let it out. With a corner guard of 5 mm, none does. Press `c` to set it for the whole desk, from 0 to 100,000 mm, to one decimal place. It's saved as `corner_guard_mm`.

A pixel of an edge is *guarded* if its centre is nearer than the guard to either end of that edge. That's measured along the picture as it stands, without the frame, at any scale. A centre at exactly the guard's distance is guarded at the bottom or right end, and not at the top or left end.

A guarded pixel is a dead end. So is whatever faces a guarded length from another screen, since there would be no way back, and so is a stretch that's left with under three pixels. A large guard can cover a whole edge, and make a screen unreachable.

**The guard is in the crossings only.** An arrangement can't hold the pointer in a corner: wherever two screens touch in it, the pointer gets through. The arrangement is worked out from the crossings that the guard leaves.

## Scales and points
Many systems arrange screens by their scaled size, so the arrangement is measured in *points*. A 3840×2160 monitor at 150% is 2560×1440 points. **For a system that arranges real pixels, leave every scale at 100,** where a point is a pixel.

A side of `n` pixels has `m` points, which is `n * 100 / scale`, rounded to the nearest with halves up, and at least 1. Pixel `p` of that side lies in this point, with the division rounded down:

    (2 * p + 1) * m / (2 * n)

A scale only changes the arrangement. The crossings, the dead ends and the pen are in real pixels, and are the same at any scales. A *jump* is the real distance, along the edge, between the centres of two points that face each other in the arrangement.

**Matching.** The pointer jumps least when a point is the same real size on every screen. Give one monitor the scale that you want, and press `s`. Each of the others gets that scale, times its own density, divided by the selected one's, to the nearest 25 with halves up. A density is columns over the picture's width, before rotation. A scale that comes out under 100 or over 400 is held at that limit, and the notice names the monitor. One `u` undoes it all.

In the example above, setting Orders to 150 and pressing `s` cuts the worst jump from 272 mm to 46.

## The wrong way round
Two screens are *the wrong way round* if a crossing leaves one of them by some side, and the arrangement has the other wholly beyond the opposite side, touching or not. Avoiding that comes before keeping heights or other crossings.

**The program can't always avoid it.** It only tries a few ways of building the arrangement. Those have been enough for every drawn desk of up to six common monitors in rows or columns, but can fall short with more monitors, or with very unequal densities. Then `x` still exports, and both `x` and `v` name the two screens. Matching the scales may help. The extra tries are only made for a desk that needs them, and take several times as long, which shows on a wall of thousands of monitors.

## The export
It's JSON. Pixels count from 0 at the top or the left of a screen as it stands, after rotation. Every `start` and `count` is in real pixels, at any scale.
- `unreachable` names the screens that can't be reached from the main one.
- `arrangement` has each screen's `name`, `x`, `y`, `width` and `height` in points, its clockwise `rotation`, its `scale_percent`, and its real pixels after rotation, as `columns` and `rows`. The main screen is first, at 0, 0.
- `crossings` has each crossing once in each direction. Its `from` and `to` are each a `screen`, a `side`, a `start` pixel and a `count`. `is_in_arrangement` says whether at least one of the `from` pixels lies in a point that has the `to` screen straight across from it in the arrangement, touching. So the two directions may differ.
- `dead_ends` has the rest of every edge, in the same form as `from`.
- `extra_contacts` has the places where two screens touch in the arrangement, though no crossing joins them on that side. Each is there once in each direction, with a `from` and a `to` that cover just the pixels that lie in the touching points. Meeting at a corner isn't touching.

Pixel `p` of `from` leads to this pixel of `to`, with the division rounded down:

    to.start + (2 * (p - from.start) + 1) * to.count / (2 * from.count)

## What's proved
These hold for every desk, at any scales and any corner guard, unless memory runs out. They start from the desk's measurements and the crossings that the program found. Reading the measurements from a form or a file is only tested, and so is that no crossing is missed.

**Crossing**

These rules are about the crossings. A system that's given only the arrangement doesn't follow them: there, the pointer can jump in height, and can pass a dead end or a guarded corner.
- A pixel of an edge is in at most one crossing, so it leads to at most one other screen. A corner pixel is on two edges, and can lead to a different screen by each.
- After any crossing there's a way straight back, which lands on the same edge within one pixel of the coarser screen. Looking up where a pixel leads can't panic or run forever.
- A crossing keeps the pointer's real height (or, going up or down, its real position along the desk) to within one and a half pixels of the coarser screen. It leads to the picture that's straight out from the pixel, never through another monitor or its frame, or over more than the widest gap.
- No crossing leaves a screen by a guarded pixel, or arrives at one.
- The screens named as unreachable are exactly those that no chain of crossings joins to the main one.

**The arrangement**
- It has every screen at its size in points, rounded as above, with the main one at 0, 0, and no two overlap.
- The pointer can get from one screen to another in the arrangement if it can by the crossings, and not otherwise. It may have to go by other screens, since a crossing can be lost, and screens can touch at a dead end.
- The list of pairs that are the wrong way round has every such pair, and no other. Showing it in `x` and `v` is only tested.
- Working it out always finishes, and finds a place for every screen. It can only panic if adding up positions overflows, which is checked at run time.

**The export**
- Every edge pixel is listed exactly once, in a crossing or a dead end.
- The formula above takes each pixel of a crossing to where the program's own lookup does, and a dead end's pixels lead nowhere. Each crossing is also listed in the other direction, and the formula comes back by it within one pixel of the coarser screen.
- Each screen has its own name, size in points, rotation, scale and resolution. The positions and `unreachable` keep the rules above.
- `is_in_arrangement` is true if the arrangement takes at least one of the crossing's `from` pixels to the other screen, and false otherwise. One pixel is enough, so true doesn't mean that the whole crossing works.
- An extra contact is listed wherever two screens touch and have no crossing between them on that side, and nowhere else. It's there once in each direction, and covers exactly the pixels that lie in the touching points. Two screens that do have a crossing on that side may also touch at a dead end, and that isn't listed.
- The JSON text stands for exactly those values. That making the export doesn't panic is only tested, and so is writing it to the file.

**The desk**
- No two monitors on an open desk overlap or share a name, even if its file was edited by hand.
- Adding, editing or deleting a monitor, or making it the main one, loses and alters no other. That each key makes the right change to the right monitor is only tested, and so are undoing and saving.
- The place that's found to make room is never under the desk, or further under than the monitor was. That it's free and the nearest is only tested, and so is that `r` and the forms use it.
- The interface's list of unreachable screens is never out of date. Drawing it is only tested.

**Matching**
- Every other monitor gets exactly the scale described above, and the monitors listed as held are exactly those whose scale came out beyond a limit. The selected monitor, and everything but the scales, stays as it was. The notice and its count are only tested.

## What's only tested
- That the crossings' pixels, the dead ends, the pen and the unreachable list are the same at any scales. Generated desks at mixed scales are compared with the same desks at 100.
- The jumps. On generated desks, the worst jump in `v` is compared with every screen's lines.
- That every stretch that should be a crossing is one. Every edge pixel of generated desks is compared with a plain model that looks straight out from it. About half of those desks have a corner guard. The same test checks that neighbouring dead ends are listed as one.
- That a guard of 0 changes nothing. The example's export is compared, byte for byte, with one from before there was a guard.
- That the arrangement lines up the crossings well. Generated grids of equal monitors, each up to 10 mm out of place, keep every crossing. Mismatched monitors often lose some, which `v` shows. It's built a screen at a time, so it isn't always the best possible.
- That no two screens are the wrong way round. Each run draws thousands of desks of three to six common monitors in rows or columns, with mixed frames, rotations, scales, gaps and guards.
- That positions don't overflow, on a wall of 400 monitors and on mixes of the largest and smallest resolutions and scales.
- The screen, the keys, the forms and the pen, and where a monitor goes when it has no room. On generated desks, what `v` and `x` count, and what `v` marks as lost or extra, is compared with the export, and four turns put a monitor back. Alt is tried with every letter, in every view and form.
- That `x` replaces an earlier export, including one with no scales or no `extra_contacts`, and never a desk.
- That a desk saved without scales opens at 100, isn't rewritten, and keeps its positions. Likewise, one saved without a corner guard opens at 0.
- Saving the desk and reading it back, including a failing disk, a power cut after a save, two copies at once, and the warning. Generated sessions overwrite, remove and put back the file, in every view and form, before and after the first change.
