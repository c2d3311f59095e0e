# Reviews

## 2027-01-09, of commit 0a374e9
**No bug was found.**

### What was tried
All of it was on the built program, in a terminal.
- 600 generated desks, with mixed frames, rotations, scales, gaps and guards. All 363,660 exported edge pixels agreed with a separate model in exact fractions, on where they lead, on height and on coming straight back. The unreachable lists agreed too, and no arrangement overlapped.
- Equal monitors in 1,300 uneven grids, and in 600 layouts with holes or staggered rows, with and without a guard. No grid lost a crossing up to 20 mm out of place, and 2 of 100 did at 40 mm. The other layouts lost no crossing of over 500 pixels.
- 240 random key sessions, with the limits of the monitor form, the gap and the guard, and terminals from 0×0 to 300×90. None panicked. Half ended by undoing everything, and each got its first desk back.
- Desk files that were empty, cut short or doubled, or had a repeated or unknown field or a bad value. Each was refused. A byte-order mark, and long names with quotes, emoji and Japanese, were taken.
- A desk behind a link, two copies at once, a file replaced or removed while in use, signals, and closing the terminal just after a move. Exporting to the desk's own file, a pipe and a missing folder.
- 1,000 monitors in a row, 400 with the widest gap at its limit, and 5,000 edits in one session. None took 2 seconds.
- README.md's figures for the example: 14 open corners and then none, and a worst jump of 272 mm and then 46.

A read-only desk file wasn't tried, since the review ran as root.

### Gaps for the owner to decide
README.md or NOTES.md names each of these, so none is counted as a bug. The worst is first.

1. **A session that hasn't changed anything doesn't watch its file.** Open a copy of the example, empty the file from another shell, wait three seconds and press `q`. The desk is on the screen until then, but there's no warning, nothing is printed, the exit code is 0 and the file stays empty. Removing the file ends the same way. If it's replaced by another desk, `x` exports with no warning. README.md says that watching starts with the first save, but NOTES.md promises the warning without that condition. Should watching start on opening?
2. **Closing the terminal under "Not saved" loses the work.** Move a monitor, copy another desk over the file, move it again and close the terminal. The warning is shown, but the desk is printed to a terminal that's gone, and no copy is left. Should there be a rescue copy?
3. **The arrangement lets the pointer through dead ends that nothing lists.** In the example's export, pixels 483-1279 of Mail's bottom are a dead end, yet they touch Charts in the arrangement. That's 62% of the edge, and there are six more such stretches. `extra_contacts` is empty and `v` counts none, since those pairs have a crossing elsewhere on the same side. With a guard of 5 mm there are 20 stretches, many at guarded corners. Should they be listed?
4. **Mismatched desks usually lose a crossing in the arrangement.** Of 300 desks with two rows of three common monitors, all at scale 100, 196 lost one of over 500 pixels. The example loses Chat to News, and Charts to Risk. `v` and `is_in_arrangement` show it, but `x` only says "Exported". Should it warn, as it does of unreachable screens?
5. **Rotating can put a monitor under the desk, and rotating on doesn't bring it back.** On the example, `r` takes Orders from 80 mm up to -220, with "Orders was moved, to make room". After three more, it's upright, still at -220, and its top has no crossing. `u` mends that, but only until quitting. Should a monitor that's moved to make room stay above the desk?
6. **An export can be out of date with no warning.** Press `x`, move a monitor and press `q`. The export still has the old crossings, and the exit code is 0. Should quitting say so?
