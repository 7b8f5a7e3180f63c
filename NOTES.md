# Notes

## Rules that must always hold
These hold however I decode my frames, and whether or not they're urgent.

1. Pausing a frame and resuming it gives me the same result and step count as running it straight through, whoever pauses it. It makes no difference how I split up a budget.
2. My frames together never take more steps than the budget that I gave.
3. I'm only given telemetry whose checksum is valid, and never a frame with no telemetry.
4. A frame that isn't finished is reported as unfinished. No frame is lost, or reported twice.
5. A stubborn frame doesn't hold up the easy ones beyond its share. No frame takes a step beyond its first turn while another is waiting in its first turn. No step after its first turn puts a frame ahead of a waiting one by more than one of the waiting frame's turns.
6. Memory doesn't grow with time. A frame's depends on its length, and not on how long it's searched or how long it waits. The rest of a Receiver's depends on its kinds, and not on how long it has listened or how many frames it has reported.
7. No input makes a call panic or hang.
8. How I cut a stream into pieces makes no difference to a Receiver. Each match of a sync word gives exactly one frame, with the outcome and effort that it would have in a Decoder by itself, given its soft bits within -126 to 126 and the right way up, and the metric for its amplitude.
9. Urgency changes only the order of the work. A frame that finishes has the same id, outcome and effort whether or not its kind is urgent, and if all my kinds are urgent, even the order is as it would be with none.
10. A crowd of waiting frames doesn't slow me down. Giving up on nothing takes no longer as more frames wait, even after frames have finished or been dropped. Whatever my kinds, and however many frames wait, a budget takes at most a few times as long with urgent kinds as without.

## Other rules
- A search that reaches the end with a bad checksum is over. It doesn't try other paths, since each try would be another chance for noise to pass the checksum.
- When both branches score the same, the search tries 0 first.
- A kind with several faults is refused for the first, in the order of its sync word, its telemetry's size and its percent.
