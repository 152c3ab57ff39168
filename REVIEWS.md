# Reviews

## 2027-01-08, at 4a39e59
I read the code, and drove the built program on a terminal. I tried:
- `l` with live frames, 30 causes, a scrolled tree and bursts of keys, and 2,000 random keys, resizes and writes.
- Logs that were missing, linked, relinked, removed, replaced, emptied, or cut in the middle of a line, and restarts of the game.
- Odd options and report folders, names with escapes, wide characters or the log's own words, and times of 2^56.
- An hour with 100 jobs a frame and 72,000 stutters (read in 21 s), a minute with 2,000 jobs a frame (18 s), and 100,000 causes (2 s).

I found two bugs, and no panic. Below, the options are the defaults unless others are given, and frames are in camp, with no gaps between them.

### Bugs
**1. Emptying the log can make up a freeze as long as the playtest.**
- Input: 200 frames, each with 16 ms of Render, from time 600000000. Frame 101's first line is `601600000 frame camp`. The game writes as far as that line's `601`, and the monitor catches up. The log is emptied, and the game writes the rest, from `600000 frame camp` on.
- Right answer: no stutters, since every frame took 16 ms. Frame 101 may be whole, or broken as other frames that are cut in two are. README.md says that you can empty the log while the game keeps its place, and rule 7 says that the findings don't depend on how the log was cut into writes.
- What it did: "Frame 101 in camp took 601016.0 ms, usually 16.0 ms", blamed on `(frame)`, which loses 601.0 s. Nothing is broken or stray, and `s` saves it as a bug report. So large a loss leads the list of causes for good.
- Any game that writes in blocks can meet this. In a log of 6,000 such frames from time 0, 9 of the 112 boundaries between 4,096-byte blocks fall inside the time of a `frame` line. Emptying it at byte 397,312 gave a stutter of 83.0 s, whether the game appended or kept its place. The first input gives the same false freeze if the log is moved aside at the cut, or if the monitor is started after it's emptied.

**2. Restarts of the game can still make up a beat.** This one is minor, since the times have to line up.
- Input: five runs of 60 s in one log, each from time 0, with 20 ms of Render in each frame. Each run has one frame that also has 20 ms of Save: at 10 s in the first, and at 20, 30, 40 and 50 s in the others.
- Right answer: no beat. The clock went back in all four gaps, and NOTES.md says that such a gap is left out of the median and counts as off the beat. The hitches are 70 s of play apart.
- What it did: Save beats "every 10.0 s". Two runs of 20 s, with hitches at 3, 6 and 9 s and then at 12 and 15 s, give "every 3.0 s", though only three gaps keep that beat.

### For the owner to decide
Each of these follows the rules as they're written, but could mislead a user.
- **Should 1 µs of jitter excuse a stall?** With `--wait Driver`, 100 frames have 16 ms of Render and 0 ms of Driver, and the next has 16.001 ms and 15 ms. Render is blamed, with a change of "0.0", and Driver's +15.0 is excused. In a game that's busy for its whole frame, that can happen to about half of the stalls that are shorter than a frame.
- **Should a log that's replaced by a longer copy of itself be counted again?** That's how rsync usually updates a log from a test machine. Each copy adds all of its frames, stutters and lost time again, and the same stutter appears among the examples once for each copy, with no warning.
- **Should the screen tell of time between frames, or of a frame that never ends?** Ten pauses of 500 ms between a `drawn` and the next `frame` leave "No stutters yet." So does a game that hangs for good inside a frame, and the work that it hung in isn't shown.
- **Should a beat that's usually skipped be found?** Twelve hitches with gaps of 3, 6, 6, 3, 6, 6 s and so on have no beat, since the median gap is 6 s. Every gap is one or two beats of 3 s.

## 2027-01-08, at d478652
This is a second look at the same code, so the bugs and questions above still stand. I read the code, and drove the built program on a terminal. I tried:
- 60 generated logs with recursion, repeated calls, three areas, waits, damage and Windows line endings, written in pieces. The counts, and the blame and tree in each saved report, agreed with a model that I wrote apart from the project's.
- The mouse, the focus, screens down to 1×1, Ctrl-Z, a hangup, and a terminal that stops taking output.
- Options before the log's name, a log's folder that's missing, moved, wiped or relinked, a report that can't be written, and three monitors that save 150 reports into one folder at once.
- Names that begin or end with Unicode spaces, 40,000 unjudged areas, keys while catching up, and a log that's emptied 25 GB in (caught up in about 30 s).

I found one bug, and no panic. The options and frames are as above, and the *first log* is the one in TICKET.md.

### Bug
**1. While the terminal is stalled, `s` can save a stutter that has never been on the screen.** It takes a stall of more than half a second, and a new worst stutter during it.
- Input: the first log, so the screen shows frame 50. The terminal stops taking output, as a frozen window or connection does. I used `tcflow(fd, TCOOFF)` on its pty. Frame 201 arrives, and is ordinary. I press `s`. A second later frame 202 arrives, which also has 90 ms of Paths. Two seconds after that, the terminal takes output again.
- Right answer: stutters/frame-50.txt, or "Not saved". Rule 6 says that what I save is the stutter on my screen, and NOTES.md says that within half a second of the screen changing, `s` only chooses.
- What it did: "Saved stutters/frame-202.txt", in three runs of three, and no report of frame 50. Frame 202 wasn't even in the log when `s` was pressed. It also saves the unseen stutter if `s` comes two seconds after that arrives, still within the stall.
- No `tcflow` is needed. With a game writing 60 frames a second, a terminal that just didn't read for 30 s gave the same result.

### For the owner to decide
Each of these could mislead a user, though no rule clearly forbids it.
- **Should the defaults catch a missed refresh at 30 frames a second?** On a 60 Hz display that's 50 ms in place of 33.3, which is just on the 50% mark. With 40 of them in 3,600 frames, and up to 50 µs of jitter, 24 were stutters, and nothing told of the other 16. Against 33,333 µs, frames of 50,000 µs give 40 stutters, and frames of 49,999 give none. `--percent 40` is well clear of the mark.
- **Should the screen tell of a log that it never read?** While the monitor was catching up on a long log, I replaced that twice, two seconds apart, as two restarts of the game would. It read the first and third logs, and said "following". The second one's 100 frames and its 900 ms freeze weren't counted anywhere.
- **Should a frame that's cut in two count twice?** Emptying the log in the middle of frame 101, of 200, gives "201 frames" and "2 broken". From then on every frame number is one too high, so a stutter in frame 150 is shown as frame 151.
- **Should Enter, pressed twice, give the focus back to the tree?** After Tab, Enter and Enter, ↓ chooses another cause, and not the next row. If the stutter was an eleventh example and a newer one has arrived, there's then no way back to it.
- **Should README.md give the memory that examples take?** It gives only that of areas, which comes to 60 MB for one area with 2,000 jobs a frame. With 3,000 stutters among 300 of those jobs, the program took 1.2 GB.
