# Notes

## Open questions
- **What does the game's log look like?** SPEC.md gives no format, so README.md defines one: lines of text from one thread, timed in microseconds. Only src/event.stet knows its spelling.
- **How slow is a stutter?** SPEC.md doesn't say. Here it's a frame that takes at least 50% longer, and at least 4 ms longer, than is usual in its area. Both are options.
- **Is a lasting slowdown a stutter?** Here it is only at first. Once it fills more than half of an area's last 120 whole frames, it's what is usual there.

## Rules that always hold
1. Time spent in a child task is never also charged as its parent's own time, and none of a frame's time goes missing.
2. Blame goes to the largest increase over normal, and not to whatever is always expensive.
3. A frame with an unmatched start or end is marked broken, and is left out of the baseline.
4. A frame is compared only with ordinary frames from its own area.
5. A cause's worst stutters are never dropped for milder ones.
6. What I save is the stutter on my screen, and saving it never overwrites a file.
7. What the monitor finds doesn't depend on how the log was cut into writes.
