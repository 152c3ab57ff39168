# stutter

A terminal monitor for playtests. It follows a game's log of nested work, graphs the frame times, and blames each stutter on the work whose own time grew most, compared with ordinary frames from the same area. Stutters are grouped by cause, with the ten worst of each, and their beat if they recur regularly.

    stet build                 # writes tmp/main
    tmp/main --demo            # watches a made-up survival game
    tmp/main playtest.log      # follows a real one, which may start later

```
 demo                            5,460 frames  42 stutters  8 broken  following
╭ Now in camp, usually 16.7 ms · 16 frames per bar ────────────────────────────╮
│ 72.0 ms┤     ▄           ▄          ▄          ▅          ▅         ▅        │
│        │     █           █          █          █     ▄    █   ▁     █        │
│ 36.0 ms┤    ▆█           █          ██         ██    █    █   █   █ █        │
│        │█████████████████████████████████████████████████████████████████████│
│           × BC           C ×        CA         CB    A    C   A   A C        │
╰──────────────────────────────────────────────────────────────────────────────╯
╭ 3 causes ────────────────────────────────────────────────────────────────────╮
│  Cause                              Count     Worst      Lost           Beat │
│C … > Rebuild paths > Carve tent        21   65.1 ms  609.1 ms    every 3.0 s │
│A Render > Load texture                 12   45.6 ms  254.8 ms              - │
│B Autosave                               9   34.8 ms  138.0 ms   every 10.0 s │
╰──────────────────────────────────────────────────────────────────────────────╯
╭ 1/10 · Frame 5344 in camp took 65.1 ms, usually 16.7 ms ─────────────────────╮
│Work                                  Calls   Total     Own Usual own  Change │
│(frame)                                   1    65.1     0.0       0.0     0.0┃│
│  Update                                  1    55.4     0.0       0.0     0.0┃│
│    AI                                    1    53.9     0.0       0.0     0.0┃│
│      Rebuild paths                       1    53.0     0.4       0.0    +0.4 │
│        Carve tent ◀                     20    52.6    52.6       0.0   +52.6 │
│      Animals                             1     1.0     1.0       0.9    +0.1 │
╰──────────────────────────────────────────────────────────────────────────────╯
```

Each bar is the longest of its frames. Below it, a letter is a stutter's cause and × is a broken frame. *Lost* adds up how much longer than usual a cause's stutters took. In the tree, times are in milliseconds, *Own* leaves out children, and ◀ marks the blame.

`l` chooses the latest stutter, so it stays on the screen when a newer one arrives. If it isn't among its cause's ten worst, it comes after them, as "11/11".

If the blamed work ran in at least one of the ordinary frames, and in no more than half, its usual cost is 0 and it may not have grown at all. The screen and the report then add a remark, as in "Runs in 19 of 59 ordinary frames, at 6.0 ms", with its median own time in just those frames.

*Beat* is the time from one hitch to the next. Two of a cause's stutters whose frame numbers differ by 3 or less are in one hitch, whatever lies between them, and a chain of them is one hitch too. So a cause that never pauses for longer is one long hitch, with no beat. Counts, lost time and examples go by stutters.

The clock has gone back, as it does when the game restarts, wherever a whole frame starts earlier than the whole frame before it did, in any area, judged or not. A gap with such a step anywhere in it, from one hitch's first frame to the next one's, counts as off the beat. Emptying or replacing the log isn't itself a restart.

An area's frames are judged once it has 30 whole ones, including those first 30. Until then the top line counts them as *unjudged*, and `b` shows the longest in each area, so look there for a freeze in a place that the player only passed through.

| Key | What it does |
|-|-|
| ↑ ↓ | Choose a cause, or after Tab, a row of the tree |
| ← → | Step through the cause's worst stutters |
| l | Jump to the latest stutter, which is the one with the highest frame number, in any cause or area |
| Enter | Give the tree the whole screen, or undo that |
| Esc | Go back to showing the costliest cause |
| s | Save this stutter for a bug report, as stutters/frame-N.txt. If it has only just appeared, press again |
| + - | Zoom the graph |
| w | Switch the graph between frame time and busy time, if waits are named |
| b | List the broken frames and what broke them, and the areas that have unjudged frames |
| ? | List the keys |
| q | Quit |

`s` gives you half a second to react to a stutter that has just appeared, and time in which the terminal takes no output doesn't count toward that. If you press it at a frozen screen, it saves the stutter on that screen, or says "Not saved". There's a limit to this. Output that the terminal has taken counts as seen, even if it's still in a buffer on its way to you.

A stutter is at least 40% and at least 4 ms longer than usual. To change those, or where reports go:

    tmp/main playtest.log --percent 100 --extra 10ms --reports bugs

## Waits
Most games wait for the display. When 5 ms of new work makes a frame miss a refresh, that wait may grow by 11 ms and get the blame. To tell it from work, name it, and any others:

    tmp/main playtest.log --wait Vsync --wait "Wait for jobs"
    tmp/main --demo --wait "Wait for display"

Work with exactly such a name, at any depth, is a wait, and is marked "(wait)". A frame's *waiting time* is the sum of its waits' own times, so it leaves out other work that runs inside them. The rest is its *busy time*. The graph's title then gives the usual busy time, and `w` graphs busy times on the same scale, so you can see an area running out of time before it stutters.

A stutter's waits are *excused* when it was busy for longer than a usual frame, it waited for no longer than a usual frame, and something that isn't a wait grew. The blame then goes to the largest increase outside the waits. Otherwise they compete like any work, so a stall in the driver that's longer than a usual frame is still blamed on its wait, if nothing grew more. The screen and the report add a line, as in "Busy 18.0 ms, usually 13.0 ms. Waited 14.0 ms, excused".

There's a limit to this. The log can't show why a frame whose work just fitted still missed its refresh, so its wait isn't excused, and may get the blame.

Once there are 30 whole frames, the screen warns of any name that has run in none of them, in case it's mistyped.

## The log
Have the game's main thread append lines like these to a file, in UTF-8:

    # Comments and blank lines are ignored.
    1000 frame camp
    1100 start Update
    1300 start Rebuild paths
    9300 end Rebuild paths
    9500 end Update
    17600 drawn

Each begins with the time, in whole microseconds. `frame` begins a frame and names its area, and `drawn` ends it. Put the whole game loop between those two, since time between frames isn't measured. A name is the rest of its line. Leave ids and counts out of names, or the work will look new in every frame.

Zero bytes at the start of a line are skipped, so you can empty the log while the game keeps its place in it. After those, a line with more than 65,536 bytes before its newline is one unreadable line, even if it's a comment. Memory doesn't grow with the length of either.

A log that was emptied or rotated may begin in the middle of a time, and can't show that digits were lost. So if its very first line, after any zero bytes, is a `frame` line, and that frame's next event comes a second or more later, the frame is marked broken. There's a limit to this. A real pause there is marked broken too, unless the log begins with a comment, and a cut in a time below one second can go unnoticed.

A replacement that begins with everything that was read from the old log is the same log, as when rsync brings a longer copy. The monitor checks the last 256 bytes that it read, and reads on from there. Any other replacement is a new log, whose frames are added to the old ones. There's a limit to this too. A log that's seen emptied or shorter is new, even if the same lines come back.

An area is never forgotten, and keeps its last 120 whole frames. That takes about 30 KB of memory for each piece of work in a frame, so with 100 of those an area costs about 3 MB, and 300 areas cost 1 GB.

## What's proved
**A frame's time**
- Each moment of a frame is charged to the innermost running work and to nothing else, so the own times add up to exactly the frame's time. Merging repeated calls, and the totals that include children, are only tested.
- A whole frame's waiting time is the own time of its waits, and its busy time is the own time of everything else. The two add up to exactly the frame's time.

**Broken and unjudged frames**
- Every frame that's counted is exactly one of broken, judged and unjudged.
- A frame that has begun is marked broken just when it has an unmatched start or end, an unreadable line or a time that goes back, when it begins on a log's first line and its next event is a second or more later, or when the next frame or log begins before it's drawn. Otherwise it comes out whole once it's drawn. A `drawn` between frames is a broken frame too.
- So if the time on a log's first line was a second or more, and was changed by losing its first digits, that frame never comes out whole. Cuts elsewhere in a line are only tested.
- A broken frame changes no cause, and nothing about what's usual.
- The areas in the list for `b` are just those that have unjudged frames, each with their count and a longest one. The list's order is only tested.

**Which frames are stutters**
- Once an area has 30 whole frames, each of them is judged exactly once. A frame is judged against the area's last 120 whole frames as it arrives, and the first 30 against each other. It's a stutter just when it's over their median by both the percentage and the extra time.
- So in such an area, a frame that's that much slower than every other is always caught, and one that isn't that much slower than any other never is. At up to 240 frames a second, the defaults catch a frame that takes twice the usual time. They also catch one missed refresh, less a tenth for jitter, in a game that draws at every refresh or every other of a display of up to 144 Hz.
- Naming waits doesn't change which whole frames are stutters, how much time each loses, or how many are unjudged.

**What's usual**
- Of the frames that a stutter is judged against, the *ordinary* ones are those that aren't that much over their median. A piece of work's usual cost is its median own time in those, counting 0 where it didn't run. Work is matched by its whole path.
- A stutter's usual busy time is the median busy time of all the frames that it's judged against, ordinary or not.
- A stutter gets a remark just when the blamed work ran in at least one of the ordinary frames, and in no more than half. The remark's numbers are how many it ran in, and its median own time in them.

**Blame**
- A stutter's waits are excused just when the three conditions under [Waits](#waits) hold, and an excused wait is never blamed. Apart from excused waits, no work's own time grew more than that of the work that's blamed.
- If any work's own time grew, work that didn't grow is never blamed.
- Neither the frame itself nor work that you didn't name is ever excused. A wait that takes longer than a usual frame, and grew more than anything else, is always blamed.

**Causes**
- Each stutter is counted once, under the one cause that has the path of the work that's blamed. A cause's count and lost time cover just its own stutters.
- A cause's examples are its own stutters, longest first. One is left out only when there are ten examples that are at least as long. That no stutter is listed twice is only tested.
- A cause's hitches are just the chains of its stutters that are up to 3 frames apart, in whatever order they're judged. Each begins when its first frame does.
- A beat is reported only if at least four of the gaps between the last 32 hitches, and three quarters of them all, are within a tenth of a beat of one, two or three beats. A gap in which the clock went back is never one of those. That a beat is found when there is one, and that it's the median gap and not a half or a third of that, are only tested.

**The rest**
- Whenever there's a stutter, jumping to the latest chooses the one with the highest frame number in any area, just as it was judged, along with its cause. The jump changes no count, lost time or beat, and with no stutter it does nothing. The stutter's place among the examples is only tested.
- Once there are 30 whole frames, the names of waits to warn of are just those that have run in no whole frame. Before that there are none. Their order is only tested.
- However long a line is, and in whatever pieces it arrives, the monitor keeps just its first 65,537 bytes after any leading zero bytes. Finding where it ends, and calling an overlong line unreadable, are only tested.
- Nothing in the program overwrites a file, and saving succeeds only if the report was written. That it's the stutter on the screen, even when the terminal stalls, is only tested.

## What's only tested
The proofs are about what the monitor finds, given the lines that reach it. Reading the options, following the file as it's emptied, copied or replaced, and parsing lines are only tested. So are the keys, the graph, everything that the screen shows, and a report's wording.

Within the monitor, these are only tested too: that all work with a name that you gave counts as a wait, breaking ties, a cause's list of areas, and the list of broken frames.

The whole monitor is also compared with a plain model, on generated logs that mix areas, frames that are judged late, hitches of several frames, waits, and damage. They have to agree on the causes, worst examples, the latest stutter and its place among them, remarks, busy times, excuses, beats, broken and unjudged frames, and each frame's bar in the graph.

Indexes and arithmetic that aren't proved safe are checked at run time.
