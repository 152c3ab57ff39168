# stutter

A terminal monitor for playtests. It follows a game's log of nested work, graphs the frame times, and blames each stutter on the work whose own time grew most, compared with ordinary frames from the same area. Stutters are grouped by cause, with the ten worst of each, and their beat if they recur regularly.

    stet build                 # writes tmp/main
    tmp/main --demo            # watches a made-up survival game
    tmp/main playtest.log      # follows a real one, which may start later

```
 demo                            5,460 frames  42 stutters  8 broken  following
╭ Now in camp, usually 16.7 ms · 16 frames per bar ────────────────────────────╮
│ 72.0 ms┤     ▄           ▄          ▄          ▅          ▅         ▅        │
│        │     █           █          █          █     ▄    █   ▁     █        │
│ 36.0 ms┤    ▆█           █          ██         ██    █    █   █   █ █        │
│        │█████████████████████████████████████████████████████████████████████│
│           × BC           C ×        CA         CB    A    C   A   A C        │
╰──────────────────────────────────────────────────────────────────────────────╯
╭ 3 causes ────────────────────────────────────────────────────────────────────╮
│  Cause                              Count     Worst      Lost           Beat │
│C … > Rebuild paths > Carve tent        21   65.1 ms  609.1 ms    every 3.0 s │
│A Render > Load texture                 12   45.6 ms  254.8 ms              - │
│B Autosave                               9   34.8 ms  138.0 ms   every 10.0 s │
╰──────────────────────────────────────────────────────────────────────────────╯
╭ 1/10 · Frame 5344 in camp took 65.1 ms, usually 16.7 ms ─────────────────────╮
│Work                                  Calls   Total     Own Usual own  Change │
│(frame)                                   1    65.1     0.0       0.0     0.0┃│
│  Update                                  1    55.4     0.0       0.0     0.0┃│
│    AI                                    1    53.9     0.0       0.0     0.0┃│
│      Rebuild paths                       1    53.0     0.4       0.0    +0.4 │
│        Carve tent ◀                     20    52.6    52.6       0.0   +52.6 │
│      Animals                             1     1.0     1.0       0.9    +0.1 │
╰──────────────────────────────────────────────────────────────────────────────╯
```

Each bar is the longest of its frames. Below it, a letter is a stutter's cause and × is a broken frame. *Lost* adds up how much longer than usual a cause's stutters took. In the tree, times are in milliseconds, *Own* leaves out children, and ◀ marks the blame.

| Key | What it does |
|-|-|
| ↑ ↓ | Choose a cause, or after Tab, a row of the tree |
| ← → | Step through the cause's worst stutters |
| Enter | Give the tree the whole screen, or undo that |
| Esc | Go back to showing the costliest cause |
| s | Save this stutter for a bug report, as stutters/frame-N.txt |
| + - | Zoom the graph |
| b | List the broken frames, and what broke them |
| ? | List the keys |
| q | Quit |

A stutter is at least 50% and at least 4 ms longer than usual. To change those, or where reports go:

    tmp/main playtest.log --percent 100 --extra 10ms --reports bugs

## The log
Have the game's main thread append lines like these to a file, in UTF-8:

    # Comments and blank lines are ignored.
    1000 frame camp
    1100 start Update
    1300 start Rebuild paths
    9300 end Rebuild paths
    9500 end Update
    17600 drawn

Each begins with the time, in whole microseconds. `frame` begins a frame and names its area, and `drawn` ends it. Put the whole game loop between those two, since time between frames isn't measured. A name is the rest of its line. Leave ids and counts out of names, or the work will look new in every frame.

## What's proved
- Each moment of a frame is charged to the innermost running work and to nothing else, so the own times add up to exactly the frame's time. Merging repeated calls, and the totals that include children, are tested against a model.
- No work's own time grew more than that of the work that's blamed. If any work's own time grew, work that didn't grow is never blamed.
- An end is accepted only if it matches the latest open start, a frame can't finish with a start still open, and a frame that's marked broken changes no baseline or cause. Marking a frame once one of its lines is refused is only tested.
- A frame is compared only with frames from its own area, and the median really is a middle value. Picking out the ordinary frames, and matching their work by its path, are only tested.
- A cause drops a stutter only when its list is full of others that are at least as long. Grouping by cause is only tested.
- Saving never overwrites a file, and succeeds only if the report was written. That it's the stutter on the screen is only tested.

Reading lines, following the file, finding beats, the graph and the screen are only tested. Indexes and arithmetic that aren't proved safe are checked at run time.
