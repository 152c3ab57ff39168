# Notes

## Open questions
None.

## Rules that always hold
1. Time spent in a child task is never also charged as its parent's own time, and none of a frame's time goes missing.
2. An excused wait is never blamed. Apart from those, blame goes to the largest increase over normal, and not to whatever is always expensive.
3. A frame with an unmatched start or end is marked broken, and is left out of the baseline.
4. A frame is compared only with ordinary frames from its own area.
5. A cause's worst stutters are never dropped for milder ones.
6. What I save is the stutter on my screen, and saving it never overwrites a file.
7. What the monitor finds doesn't depend on how the log was cut into writes, even within zero bytes or an overlong line.
8. A cause's hitches don't depend on the order in which its stutters are judged.
9. Every frame that's counted is exactly one of broken, judged and unjudged.
10. Naming waits never changes which frames are stutters, broken or unjudged, or the total time lost.
11. Every moment of a whole frame is either busy or waiting, never both, however waits and work are nested.
12. Whenever there's a stutter, `l` shows the one with the highest frame number, with its numbers as they were when it was judged.
13. Pressing `l` changes no count, lost time or beat.
14. Once the game's clock has reached one second, emptying or rotating the log at any byte never makes a frame look longer than it was.
15. Following ever longer copies of a log finds just what reading the last copy once would.
16. A gap in which the clock went back never supports a beat.

## Other rules
- An area's usual frame time is the median of its last 120 whole frames. Those that aren't stutters are its ordinary frames.
- A lasting slowdown is a stutter only at first. Once it fills more than half of those 120 frames, it's what is usual there.
- `b` gives an unjudged area's longest frame, or the earliest of those on a tie. Areas go by that frame, longest and then earliest first. If some don't fit, it says how many.
- A piece of work is known by its whole path. Its runs in one frame are added up.
- Its usual cost is its median own time in the ordinary frames, counting 0 where it didn't run.
- For the remark, work ran in a frame if it started there, even if it took no time of its own. The remark's numbers are as they were when the stutter was judged.
- A tie for blame goes to the work that took longer, and then to the one that ran first. That holds even if nothing grew, as when jobs that take turns all run in one frame.
- Time that no named work covers is the own time of `(frame)`, which can be blamed like any other.
- Spaces around a wait's name are dropped, a repeated name counts once, and an empty one is refused.
- An area's usual busy time is the median over the same frames as its usual frame time, stutters included.
- The frame itself is never a wait, whatever is named, so growth in its own time can excuse one.
- With waits named, a stutter's busy, usual busy and waiting times are given as they were when it was judged. That line ends ", excused" just when the waits are excused and took some time. A report also lists the names given.
- In a cause's path, only the last name is marked "(wait)", as in "Render > Jobs (wait)" but "Render > Jobs > Paths". The tree marks every wait.
- In the tree, the branch that holds the blamed work comes first, even if an excused wait grew more.
- A name that's too long is cut short before its "(wait)" is. With waits named, so is the area in the graph's title, to leave room for the rest.
- A busy bar is the greatest busy time among its whole frames, on the scale of the frame times. Like the zoom keys, `w` does nothing while the graph is hidden. With no waits named, it only says to name one.
- From 30 whole frames in all, one line warns of the names that have run in no whole frame, in the order given, and counts those that don't fit. The first is always shown, cut short if need be.
- A cause covers all areas. Causes are listed by the time that they lost, and lettered as they're found: A to Z, a to z, and then `*`.
- A beat is the median gap between a cause's last 32 hitches. At least four gaps, and three quarters of them all, have to be within a tenth of a beat of one, two or three beats. A gap in which the clock went back or stood still is left out of the median, and counts as off the beat.
- A frame is also broken if it holds an unreadable line, if its time goes back, or if it lacks its `frame` or `drawn` line. The latest 100 broken frames are listed.
- Starts, ends and unreadable lines between frames are counted as stray, and break nothing.
- A time is at most 2^56 microseconds. It may go back between frames, as it does when the game restarts.
- A carriage return or a byte order mark counts toward a line's 65,536 bytes.
- A line is read once its newline is written, even if it's overlong, and a frame isn't broken just because the rest of it hasn't arrived.
- The log has to be a file, not a pipe. It's read from its start, and again if it's emptied or replaced by a new log. A replaced log is first read to its end. Findings and frame numbers carry on across that.
- A line number, in a report or the list of broken frames, is in the log as it was when that frame was read, even if it has since been emptied or replaced.
- A log that's missing or can't be read is tried again for as long as the monitor runs. After about a second of failures it's opened afresh, and read on from the same place if the bytes just before that are unchanged.
- Counts that don't fit on the top line, and the log's status, go on a line below it.
- The graph remembers 65,536 frames. A bar over about six times the usual frame time is cut off with ▲.
- Until the user chooses a stutter, the screen follows the worst one of the costliest cause. Within half a second of that changing, `s` only chooses the new stutter, and a second `s` saves it.
- The terminal has stalled if output waits 100 ms for it. During a stall, and for half a second after, `s` neither saves nor chooses any stutter but the one on the frozen screen, even if another key has chosen it.
- A stutter that the user has chosen stays on the screen until they choose again. If ten worse ones arrive, it's titled "Outranked".
- An eleventh example that `l` added stays last, whatever arrives, and ← and → step off it and back. It goes when another cause is chosen, `l` finds a newer stutter, or Esc goes back to the costliest cause.
- If a report's name is taken, it gets a suffix, as in frame-41-2.txt.
