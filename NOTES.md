# Notes

## Open questions about the spec
- **Should a long easy frame go ahead of short stubborn ones?** Today it doesn't, so rule 5 falls short when lengths differ. Before a long frame takes its first step, every shorter stubborn frame gets up to 4 steps for each of the long one's bits. With ten 8-byte frames of noise and a budget of 320,000, a clean 1,000-byte frame that needs 8,063 steps gets none. If noise keeps arriving, it may never get any. The alternative is to give every frame its first turn before any has a second. Then one long frame of noise could use the whole budget while short faint frames wait for their second turn.
- **Can a beacon send a frame with no telemetry?** We allow it. Such a frame is all zeros, checksum included, so a receiver that's stuck low is released as one, and so is silence if the spacing is wide. If no beacon sends one, its size should be refused.
- **Which beacon is it?** The spec names no code, frame format or checksum. We chose rate 1/2 codes of up to 64 taps, and a frame of telemetry, a CRC-32 and a tail of zeros. A real satellite's format may differ.
- **What is a unit of work?** We count one step for each move of the search: forward a bit, back a bit, or lowering the threshold. Setting a frame up and testing its checksum take time in proportion to its length, and aren't charged to the budget.

## Rules that must always hold
1. Pausing a frame and resuming it gives me the same result and step count as running it straight through, whether I pause it or a Scheduler does.
2. My frames together never take more steps than the budget that I gave.
3. I'm only given telemetry whose checksum is valid.
4. A frame that isn't finished is reported as unfinished. No frame is lost, or reported twice.
5. A stubborn frame doesn't hold up the easy ones.
6. A frame's memory depends on its length, and not on how long it's searched or how long it waits.
7. No input makes a call panic or hang, and so lose my waiting frames.

## Other rules
- A search that reaches the end with a bad checksum is over. It doesn't try other paths, since each try would be another chance for noise to pass the checksum.
- When both branches score the same, the search tries 0 first.
- A frame may hold no telemetry at all.
