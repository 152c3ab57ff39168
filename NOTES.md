# Notes

## Open questions
None.

## Rules that always hold
1. Time spent in a child task is never also charged as its parent's own time, and none of a frame's time goes missing.
2. Every moment of a whole frame is either busy or waiting, never both, however waits and work are nested.
3. A frame with an unmatched start or end is marked broken, and is left out of the baseline.
4. Every frame that's counted is exactly one of broken, judged and unjudged.
5. A frame is compared only with ordinary frames from its own area.
6. An excused wait is never blamed. Apart from those, blame goes to the largest increase over normal, and not to whatever is always expensive.
7. Naming waits never changes which frames are stutters, broken or unjudged, or the total time lost.
8. A cause's worst stutters are never dropped for milder ones.
9. A cause's hitches don't depend on the order in which its stutters are judged.
10. A gap in which the clock went back never supports a beat.
11. Whenever there's a stutter, `l` shows the one with the highest frame number, with its numbers as they were when it was judged, and changes no count, lost time or beat.
12. `s` saves only the stutter that the user has seen on the screen, and never overwrites a file. Within half a second of the screen changing to another stutter by itself, `s` only chooses that one, and a second `s` saves it. If output waits 100 ms for the terminal, that's a stall. During one, and for half a second after, `s` neither saves nor chooses any stutter but the one on the frozen screen, even if another key has chosen it.
13. What the monitor finds doesn't depend on how the log was cut into writes, even within zero bytes or an overlong line, or on whether it came as ever longer copies.
14. Once the game's clock has reached one second, emptying or rotating the log at any byte never makes a frame look longer than it was.

## Other rules
### Reading the log
- The log has to be a file, not a pipe. It's read from its start, and again if it's emptied or replaced by a new log. A replaced log is first read to its end. Findings and frame numbers carry on across that.
- A log that's missing or can't be read is tried again for as long as the monitor runs. After about a second of failures it's opened afresh, and read on from the same place if the bytes just before that are unchanged.
- A line is read once its newline is written, even if it's overlong, and a frame isn't broken just because the rest of it hasn't arrived.
- A carriage return or a byte order mark counts toward a line's 65,536 bytes.
- A time is at most 2^56 microseconds.
- Starts, ends and unreadable lines between frames are counted as stray, and break nothing.
- A line number, in a report or the list of broken frames, is in the log as it was when that frame was read, even if it has since been emptied or replaced.

### Judging
- A lasting slowdown is a stutter only at first. Once it fills more than half of an area's last 120 whole frames, it's what is usual there.
- The calls of a piece of work in one frame are added up. For the remark, it ran in a frame if it started there, even if it took no time of its own.
- Time that no named work covers is the own time of `(frame)`, which can be blamed like any other. It's never a wait, whatever is named, so growth in it can excuse one.
- A tie for blame goes to the work that took longer, and then to the one that ran first. That holds even if nothing grew, as when jobs that take turns all run in one frame.
- A stutter's remark, and its busy, usual busy and waiting times, stay as they were when it was judged.
- A gap between hitches in which the clock went back or stood still is left out of the median gap, and counts as off the beat.

### Waits
- Spaces around a wait's name are dropped, a repeated name counts once, and an empty one is refused.
- The warning of names that haven't run takes one line. It lists them in the order given, and counts those that don't fit. The first is always shown, cut short if need be.
- The line with a stutter's busy and waiting times ends ", excused" just when the waits are excused and took some time. A report also lists the names given.
- In a cause's path, only the last name is marked "(wait)", as in "Render > Jobs (wait)" but "Render > Jobs > Paths". The tree marks every wait.
- A busy bar is the greatest busy time among its whole frames. With no waits named, `w` only says to name one.

### The screen and reports
- Counts that don't fit on the top line, and the log's status, go on a line below it.
- A name that's too long is cut short before its "(wait)" is. With waits named, so is the area in the graph's title, to leave room for the rest.
- The graph remembers 65,536 frames. A bar over about six times the usual frame time is cut off with ▲. The zoom keys and `w` do nothing while the graph is hidden.
- A cause covers all areas. Causes are listed by the time that they lost, and lettered as they're found: A to Z, a to z, and then `*`.
- In the tree, the branch that holds the blamed work comes first, even if an excused wait grew more.
- The screen follows the worst stutter of the costliest cause until the user chooses one, which then stays until they choose again. If ten worse ones arrive, it's titled "Outranked".
- An eleventh example that `l` added stays last, whatever arrives, and ← and → step off it and back. It goes when another cause is chosen, `l` finds a newer stutter, or Esc goes back to the costliest cause.
- `b` lists the latest 100 broken frames. It gives an unjudged area's longest frame, or the earliest of those on a tie. Areas go by that frame, longest and then earliest first. If some don't fit, it says how many.
- If a report's name is taken, it gets a suffix, as in frame-41-2.txt.
