# stutter

When a game jerks during a playtest, this terminal program tells you which work is to blame. It follows a log of the work in each frame, graphs the frame times, and compares each slow frame with ordinary ones from the same area of the game. It groups the stutters by cause, shows which recur on a regular beat, and saves the one that you choose for a bug report.

## Try it
Build the program in this folder:

    stet build

Then write a small log. This one has 100 frames of 16 ms, except that in frame 60, finding paths takes 30 ms longer than usual.

```sh
awk 'BEGIN {
  now = 0
  for (frame = 1; frame <= 100; frame++) {
    print now, "frame camp"
    print now, "start Update"
    print now, "start Paths"
    now += (frame == 60 ? 32000 : 2000)
    print now, "end Paths"
    print now, "end Update"
    print now, "start Render"
    now += 14000
    print now, "end Render"
    print now, "drawn"
  }
}' > playtest.log
```

Watch it:

    tmp/main playtest.log

```
 playtest.log                                  100 frames  1 stutter  following
╭ Now in camp, usually 16.0 ms · 16 frames per bar ────────────────────────────╮
│ 48.0 ms┤   ▇                                                                 │
│        │   █                                                                 │
│ 24.0 ms┤▃▃▃█▃▃▃                                                              │
│        │███████                                                              │
│            A                                                                 │
╰──────────────────────────────────────────────────────────────────────────────╯
╭ 1 cause ─────────────────────────────────────────────────────────────────────╮
│  Cause                              Count     Worst      Lost           Beat │
│A Update > Paths                         1   46.0 ms   30.0 ms              - │
╰──────────────────────────────────────────────────────────────────────────────╯
╭ 1/1 · Frame 60 in camp took 46.0 ms, usually 16.0 ms ────────────────────────╮
│Work                                  Calls   Total     Own Usual own  Change │
│(frame)                                   1    46.0     0.0       0.0     0.0 │
│  Update                                  1    32.0     0.0       0.0     0.0 │
│    Paths ◀                               1    32.0    32.0       2.0   +30.0 │
│  Render                                  1    14.0    14.0      14.0     0.0 │
│                                                                              │
│                                                                              │
│                                                                              │
│                                                                              │
╰──────────────────────────────────────────────────────────────────────────────╯
- zoom out  right next example  enter tree  s save  b broken  ? all keys  q quit
```

The bottom panel has the slow frame's tree of work, in milliseconds, and ◀ marks the blame. Paths took 32 ms, where it usually takes 2. Update took longer too, but only because Paths runs inside it. Blame goes by *own* time, which leaves out children.

Press `s` to save this stutter, and then `q` to quit. The report is in stutters/frame-60.txt:

```
Frame 60 in camp took 46.0 ms, usually 16.0 ms

Cause:   Update > Paths
Cost:    32.0 ms of its own, usually 2.0 ms
So far:  1 stutter in camp, losing 30.0 ms
Beat:    none found
Log:     playtest.log, line 473, time 944000

Times are in ms. Own time leaves out children.
Usual is the median of 59 ordinary frames in camp.

Calls  Total   Own  Usual own  Change  Work
    1   46.0   0.0        0.0     0.0  (frame)
    1   32.0   0.0        0.0     0.0    Update
    1   32.0  32.0        2.0   +30.0      Paths ◀
    1   14.0  14.0       14.0     0.0    Render
```

To watch a made-up survival game that has several causes and keeps playing, run `tmp/main --demo`.

## Watching your own game
Have the game's main thread append lines like these to a file, in UTF-8. You can start the monitor before or after the game.

    # Comments and blank lines are ignored.
    1000 frame camp
    1100 start Update
    1300 start Rebuild paths
    9300 end Rebuild paths
    9500 end Update
    17600 drawn

Each line begins with the time, in whole microseconds. `frame` begins a frame and names its area, and `drawn` ends it. Put the whole game loop between those two. A name is the rest of its line. Leave ids and counts out of names, or the work will look new in every frame.

A frame is *broken* if it has an unmatched start or end, an unreadable line or a time that goes back, or if it lacks its `frame` or `drawn` line. Broken frames are counted, but nothing is learned from them. The others are *whole*.

You can empty or replace the log during a playtest, and the new frames are added to the old ones. Zero bytes at the start of a line are skipped, so the game may keep its place in the file. If a replacement begins with everything that was read, as when rsync brings a longer copy, the monitor reads on from where it was.

## Reading the screen
Each bar of the graph is the longest of its frames. Below it, a letter is a stutter's cause and × is a broken frame. In the list of causes, *Lost* adds up how much longer than usual a cause's stutters took. Each cause keeps its ten worst stutters as examples. The Count and Calls columns have no thousands commas.

| Key | What it does |
|-|-|
| ↑ ↓ | Choose a cause, or after Tab, a row of the tree |
| ← → | Step through the cause's worst stutters |
| l | Jump to the latest stutter, which is the one with the highest frame number, in any cause or area |
| Enter | Give the tree the whole screen, or undo that |
| Esc | Go back to showing the costliest cause |
| s | Save this stutter for a bug report, as stutters/frame-N.txt |
| + - | Zoom the graph |
| w | Switch the graph between frame time and busy time, if waits are named |
| b | List the broken frames and what broke them, and the areas that have unjudged frames |
| ? | List the keys |
| q | Quit |

The stutter that `l` finds stays on the screen when a newer one arrives. If it isn't among its cause's ten worst, it comes after them, as "11/11".

`s` gives you half a second to react to a stutter that has just appeared. If you press it sooner, it says "Not saved", and you can press it again. Time in which the terminal takes no output doesn't count toward that half second. At such a frozen screen, `s` saves the stutter on that screen or nothing.

## How frames are judged
An area's *usual* frame time is the median of its last 120 whole frames. A *stutter* is at least 40% and at least 4 ms longer than that, and the rest of those frames are *ordinary*. These options change the two marks, and where reports go:

    tmp/main playtest.log --percent 100 --extra 10ms --reports bugs

An area's frames are judged once it has 30 whole ones, and those first 30 are then judged against each other. Until then the top line counts them as *unjudged*, and `b` shows the longest in each area, so look there for a freeze in a place that the player only passed through.

A piece of work is known by its whole path, such as Update > Paths. Its usual cost is its median own time in the ordinary frames, counting 0 where it didn't run. The blame goes to the work whose own time is furthest over its usual cost.

If the blamed work ran in at least one of the ordinary frames, and in no more than half, its usual cost is 0 and it may not have grown at all. The screen and the report then add a *remark*, as in "Runs in 19 of 59 ordinary frames, at 6.0 ms", with its median own time in just those frames.

### Beats
Two of a cause's stutters whose frame numbers differ by 3 or less are in one *hitch*, whatever lies between them, and a chain of them is one hitch too. So a cause that never pauses for longer is one long hitch, with no beat. Counts, lost time and examples go by stutters.

A cause's *beat* is the median gap between the starts of its last 32 hitches. It's shown if at least four of the gaps, and three quarters of them all, are within a tenth of a beat of one, two or three beats.

The clock has gone back, as it does when the game restarts, wherever a whole frame starts earlier than the whole frame before it did, in any area, judged or not. A gap with such a step anywhere in it counts as off the beat. Emptying or replacing the log isn't itself a restart.

### Waits
Most games wait for the display. When 5 ms of new work makes a frame miss a refresh, that wait may grow by 11 ms and get the blame. To tell it from work, name it, and any others:

    tmp/main playtest.log --wait Vsync --wait "Wait for jobs"
    tmp/main --demo --wait "Wait for display"

Work with exactly such a name, at any depth, is a wait, and is marked "(wait)". Once there are 30 whole frames in all, the screen warns of any name that has run in none of them, in case it's mistyped.

A frame's *waiting time* is the sum of its waits' own times, so it leaves out other work that runs inside them. The rest is its *busy time*. The graph's title gives the usual busy time, which is the median over the same frames as the usual frame time, stutters included. `w` graphs busy times on the same scale as frame times, so you can see an area running out of time before it stutters.

A stutter's waits are *excused* when it was busy for longer than a usual frame, it waited for no longer than a usual frame, and something that isn't a wait grew. The blame then goes to the largest increase outside the waits. Otherwise they compete like any work, so a stall in the driver that's longer than a usual frame is still blamed on its wait, if nothing grew more. The screen and the report add a line, as in "Busy 18.0 ms, usually 13.0 ms. Waited 14.0 ms, excused".

## Limits
**What it can miss or misjudge**
- Time between frames isn't measured, and a frame that never ends isn't shown.
- The log can't show why a frame whose work just fitted still missed its refresh, so its wait isn't excused, and may get the blame.
- In a game that's busy for its whole frame, slight jitter can excuse a stall that's shorter than a frame.
- A beat that's skipped more often than not may be missed.
- For `s`, output that the terminal has taken counts as seen, even if it's still in a buffer on its way to you.

**Emptying and replacing the log**
- A log that was emptied or rotated may begin in the middle of a time, and can't show that digits were lost. So if its very first line, after any zero bytes, is a `frame` line, and that frame's next event comes a second or more later, the frame is marked broken. A real pause there is marked broken too, unless the log begins with a comment, and a cut in a time below one second can go unnoticed.
- A frame that's cut in two by emptying the log can count as two broken frames, so later numbers are one higher.
- A longer copy is recognized by just the last 256 bytes that were read. A log that's seen emptied or shorter is new, even if the same lines come back.
- A log that comes and goes while the monitor is catching up is never read.

**Size and memory**
- After any zero bytes, a line with more than 65,536 bytes before its newline is one unreadable line, even if it's a comment. Memory doesn't grow with the length of the zeros or the line.
- An area is never forgotten, and keeps its last 120 whole frames. That takes about 30 KB of memory for each piece of work in a frame, so with 100 of those an area costs about 3 MB, and 300 areas cost 1 GB.
- Examples take memory too. 3,000 stutters among 300 causes, with 2,000 jobs a frame, took 1.3 GB.

## What's proved
The proofs are about what the monitor finds, given the lines that reach it. `stet prove` checks them.

- Each moment of a frame is charged to the innermost running work and to nothing else. So the own times add up to exactly the frame's time, as do the busy and waiting times.
- A frame is marked broken for just the reasons above, including a first line that may be cut, and then changes no cause and nothing about what's usual. Every other frame that's counted is either unjudged, or judged exactly once.
- The rules above decide which frames are stutters, what's usual, when there's a remark and what it counts, and when waits are excused. Naming waits changes neither which frames are stutters nor how much time they lose.
- The defaults catch a frame of twice the usual time, at up to 240 frames a second. They also catch one missed refresh, less a tenth for jitter, in a game that draws at every refresh or every other, at up to 144 Hz.
- An excused wait is never blamed, and no other work's own time grew more than that of the work that is. If anything grew, work that didn't is never blamed.
- Each stutter is counted once, under the cause that has the blamed path. It's left out of that cause's examples only if ten others are at least as long.
- Hitches follow the rule above in whatever order their stutters are judged. A beat is reported only if enough gaps keep it, and a gap in which the clock went back never does.
- The jump to the latest stutter finds the highest frame number, and changes no count, lost time or beat. The unjudged areas, and the names of waits to warn of, are just those described above.
- The program never overwrites a file, and saving succeeds only if the report was written. It keeps at most 65,537 bytes of a line.

## What's only tested
`stet test --scripts` runs the tests. These parts have no proofs:

- Reading the options, following the file, and finding and parsing its lines are only tested. So is a log that's cut anywhere but in a frame's starting time.
- The keys, the graph, everything that the screen shows and a report's wording are only tested. So is that `s` saves the stutter that you saw, even when the terminal stalls.
- Merging repeated calls, the totals that include children, breaking ties, and that all work with a name that you gave counts as a wait are only tested.
- That a beat is found when there is one, and that it's the median gap and not a half or a third of that, are only tested.
- A cause's list of areas, the list of broken frames, the order of unjudged areas and of names in the warning, the latest stutter's place among the examples, and that no example is listed twice are only tested.

The tests also compare the whole monitor with a plain model, on generated logs that mix areas, hitches, waits and damage. Indexes and arithmetic that aren't proved safe are checked at run time.
