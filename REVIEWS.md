# Reviews

## 2027-01-09, of commit 0a374e9
**No bug was found.**

### What was tried
All of it was on the built program, in a terminal.
- 600 generated desks, with mixed frames, rotations, scales, gaps and guards. All 363,660 exported edge pixels agreed with a separate model in exact fractions, on where they lead, on height and on coming straight back. The unreachable lists agreed too, and no arrangement overlapped.
- Equal monitors in 1,300 uneven grids, and in 600 layouts with holes or staggered rows, with and without a guard. No grid lost a crossing up to 20 mm out of place, and 2 of 100 did at 40 mm. The other layouts lost no crossing of over 500 pixels.
- 240 random key sessions, with the limits of the monitor form, the gap and the guard, and terminals from 0×0 to 300×90. None panicked. Half ended by undoing everything, and each got its first desk back.
- Desk files that were empty, cut short or doubled, or had a repeated or unknown field or a bad value. Each was refused. A byte-order mark, and long names with quotes, emoji and Japanese, were taken.
- A desk behind a link, two copies at once, a file replaced or removed while in use, signals, and closing the terminal just after a move. Exporting to the desk's own file, a pipe and a missing folder.
- 1,000 monitors in a row, 400 with the widest gap at its limit, and 5,000 edits in one session. None took 2 seconds.
- README.md's figures for the example: 14 open corners and then none, and a worst jump of 272 mm and then 46.

A read-only desk file wasn't tried, since the review ran as root.

### Gaps for the owner to decide
README.md or NOTES.md names each of these, so none is counted as a bug. The worst is first.

1. **A session that hasn't changed anything doesn't watch its file.** Open a copy of the example, empty the file from another shell, wait three seconds and press `q`. The desk is on the screen until then, but there's no warning, nothing is printed, the exit code is 0 and the file stays empty. Removing the file ends the same way. If it's replaced by another desk, `x` exports with no warning. README.md says that watching starts with the first save, but NOTES.md promises the warning without that condition. Should watching start on opening?
2. **Closing the terminal under "Not saved" loses the work.** Move a monitor, copy another desk over the file, move it again and close the terminal. The warning is shown, but the desk is printed to a terminal that's gone, and no copy is left. Should there be a rescue copy?
3. **The arrangement lets the pointer through dead ends that nothing lists.** In the example's export, pixels 483-1279 of Mail's bottom are a dead end, yet they touch Charts in the arrangement. That's 62% of the edge, and there are six more such stretches. `extra_contacts` is empty and `v` counts none, since those pairs have a crossing elsewhere on the same side. With a guard of 5 mm there are 20 stretches, many at guarded corners. Should they be listed?
4. **Mismatched desks usually lose a crossing in the arrangement.** Of 300 desks with two rows of three common monitors, all at scale 100, 196 lost one of over 500 pixels. The example loses Chat to News, and Charts to Risk. `v` and `is_in_arrangement` show it, but `x` only says "Exported". Should it warn, as it does of unreachable screens?
5. **Rotating can put a monitor under the desk, and rotating on doesn't bring it back.** On the example, `r` takes Orders from 80 mm up to -220, with "Orders was moved, to make room". After three more, it's upright, still at -220, and its top has no crossing. `u` mends that, but only until quitting. Should a monitor that's moved to make room stay above the desk?
6. **An export can be out of date with no warning.** Press `x`, move a monitor and press `q`. The export still has the old crossings, and the exit code is 0. Should quitting say so?

## 2027-01-09, second review, of commit 98fc508
**One bug was found.** This review looked where the first didn't, and the six gaps above still stand.

### Bug: a monitor that stands on top of another can be exported underneath it
**Input.** An ultrawide with a 4K monitor on top of it, and a portrait one at each side. Start a new desk, add these in order, and press `x`. Frames are 0, and scales are 100.

| Name | Resolution | Picture | Rotation | Left | Up |
|-|-|-|-|-|-|
| Wide | 3440x1440 | 800x340 | 0 | 300 | 100 |
| Top | 3840x2160 | 600x340 | 0 | 300 | 440 |
| Left | 1920x1080 | 530x300 | 90 | 0 | 0 |
| Right | 1920x1080 | 530x300 | 90 | 1100 | 50 |

**The right answer.** Top is above Wide in the arrangement. The whole of its bottom edge crosses to Wide's top, and SPEC.md asks for an arrangement that approximates the crossings. There's room: with Wide at 0, 0, Top at 0, -2160, Left at -1080, -222 and Right at 3440, 0, nothing overlaps, and all four crossings work both ways.

**What it did.** It exported Top at 0, 1440, which is directly *below* Wide, and said only "Exported to e.json." On a system that's given this arrangement, the pointer stops at the top of Wide, and gets to the upper monitor by going down. Both of Top's crossings are lost. `v` shows this ("keeps 2 of 4 crossings, with 2 extra contacts"), and the export's flags are right.

README.md allows for lost crossings, and for an arrangement that isn't the best possible. I count this as a bug all the same, since it turns the desk's order upside down, which no owner would want.

**How often.** It happened on 44 of 384 variants of this desk, with other heights, frames and places for Top, and on none of them with Top at 150%. On 49,000 generated desks of three to six common monitors in rows or columns, 73 had two screens that share a crossing the wrong way round. Two of those were after matching with `s`, so matching isn't always a way out.

### What else was tried
All of it was on the built program, in a terminal, and none of it found a bug.
- 600 sessions of 60 keys that move, snap, select, delete, match, change the main screen and undo. Each saved desk agreed with a separate model. So did the nearest free place after 600 rotations, 85 of which needed room.
- The numbers on the screen, on 70 desks at mixed scales and guards. 368 jumps in `v`, its worst jump, its lost and extra marks, and 2,800 moves of the pen agreed with the export and the measurements.
- 700 typed or pasted names of combining, invisible, wide and right-to-left characters. Each was saved, opened again and exported unchanged, but for 15 wholly invisible ones, which the form didn't take.
- About 60 odd spellings of numbers in the form, such as `23,8`, `nan` and `1e400`, and 15 odd desk files. No number was misread.
- Dangling, looping and repointed links, a folder moved during a session, a file size limit, a 255-byte file name, and redirected input and output. Every failure to read or save was reported.
- Ctrl-C, suspending and resuming, closing the terminal while suspended, and resizing with a form open. No accepted change was lost.
- The crossings of the ticket's cases 1, 3 and 4. Exporting 2,500 monitors, and then exporting over that, took 2 seconds in all.

A read-only desk file still hasn't been tried as an ordinary user, since this review also ran as root.

### More gaps for the owner to decide
7. **Alt and a letter in a form cancels it, and runs that letter's command.** On the example, press `e`, type a name, and press Alt-D, which deletes a word in a shell. The form is dropped, and Orders is deleted and the desk saved. The notice says so, and `u` brings it back, but only until quitting. Neither README.md nor NOTES.md mentions it. Should Alt and a letter be ignored?
8. **`x` replaces an export that has been added to by hand.** Add `"note": "cables"` to an export, and press `x`. The note is gone, with no warning. NOTES.md allows replacing "an earlier export". Should one with unknown fields be refused, as a desk with them is?
