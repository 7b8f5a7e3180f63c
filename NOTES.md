# Notes

## Open questions about the spec
None.

## Rules that must always hold
Rules 1 to 7 hold for a Receiver just as they do for a Scheduler, even for urgent frames.

1. Pausing a frame and resuming it gives me the same result and step count as running it straight through, whether I pause it or a Scheduler does. It makes no difference how I split up a budget.
2. My frames together never take more steps than the budget that I gave.
3. I'm only given telemetry whose checksum is valid, and never a frame with no telemetry.
4. A frame that isn't finished is reported as unfinished. No frame is lost, or reported twice.
5. A stubborn frame doesn't hold up the easy ones beyond its share. No frame takes a step beyond its first turn while another is waiting in its first turn. No step after its first turn puts a frame ahead of a waiting one by more than one of the waiting frame's turns.
6. A frame's memory depends on its length, and not on how long it's searched or how long it waits.
7. No input makes a call panic or hang, and so lose my waiting frames.
8. How I cut a stream into pieces makes no difference to a Receiver. Each match of a sync word gives exactly one frame, with the outcome and effort that it would have in a Decoder by itself, given its soft bits within -126 to 126 and the right way up, and the metric for its amplitude.
9. Apart from its waiting frames, a Receiver's memory depends on its kinds, and not on how long it has listened or how many frames it has reported.
10. Urgency changes only the order of the work. A frame that finishes has the same id, outcome and effort whether or not its kind is urgent.
11. A Receiver with only urgent kinds answers just as it would with none.
12. Giving up on nothing doesn't get slower as more frames wait, in a Scheduler or a Receiver, even after frames have finished or been dropped.
13. Whatever my kinds, and however many frames wait, a budget takes at most a few times as long with urgent kinds as without.

## Other rules
- A search that reaches the end with a bad checksum is over. It doesn't try other paths, since each try would be another chance for noise to pass the checksum.
- When both branches score the same, the search tries 0 first.
