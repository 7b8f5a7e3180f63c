# Reviews

## 2027-01-07, after urgent kinds (e8cd23a)
One bug was found, and it's in speed. No wrong answer, lost frame or panic was found.

**What was tried,** through built callers that aren't committed:
- 500 random Receivers, against a separate model of the encoder, the metric, the search, matching and the order of turns. They had codes of constraint length 1 to 64, levels from 1 to saturation, shared sync words, urgent kinds, and frames that were upside down or cut short. All 7,514 frames had the same reports, in the same order.
- A receiver that sticks high or low after a sync word, frames that lack up to 100 soft bits, and crashes of static. Nothing was released that wasn't sent.
- Busy passes with faint urgent frames, and the same streams with and without urgency, comparing answers and times.

### Bug: with an urgent kind, `run` can take minutes among a crowd of waiting frames
**Input.** Use the usual code and the defaults, and three kinds at 80 percent. Kind 0 has `1a cf fc 1d` and 8 bytes. Kind 1 has `93 0b 51 de` and 9 bytes. Kind 2 has the usual sync word and 8 bytes, and is urgent. A silent beacon is a sync word, as soft bits of 32 and -32, and then a frame of 0s. Repeat this round, without giving up on any frame:

1. Feed a silent beacon of kind 1, and run 1,000 steps.
2. Feed a silent beacon of kind 0 and one of kind 2, and run 3,000 steps.

**The right answer.** 10,000 rounds are 40 million steps, so their calls of `run` should take about a second at most. README.md says that a step takes about 9 ns, and about 12 ns more when an urgent frame alternates with another. A budget is also a station's only way to limit how long `run` takes.

**What it did.** They took over two minutes, which is 600 times as long as without urgency. The more frames were waiting, the longer the same budget took. The last `run(3000)` took 42 ms, against 0.01 ms.

| Rounds | Frames left waiting | Time in `run`, kind 2 urgent | Kind 2 not urgent |
|-:|-:|-:|-:|
| 1,000 | 3,000 | 0.7 s | 0.02 s |
| 3,000 | 9,000 | 6 s | 0.06 s |
| 10,000 | 30,000 | 126 s | 0.2 s |

README.md suggests raising `steps_per_bit` for faint urgent frames. At 64, with both budgets 16 times as large, 3,000 rounds took 95 s against 0.8 s.

Those rounds were made to show it, but ordinary streams have it less severely. 30,000 beacons at 0 dB, chosen at random from three kinds of 8, 9 and 8 bytes, with 10 steps for each soft bit, took 4.1 s with the last kind urgent and 0.8 s without. Single calls of about 3,000 steps took 15 ms or more.

### For the owner to decide
Each of these follows README.md, so none is counted as a bug.

1. **An urgent frame that needs a second turn gets none in a busy pass.** This is the open question in NOTES.md. The pass was like the ticket's: a 200-byte health frame after every 30 short ones at 1 dB, with clean sync words and one step for each soft bit. Of 100 urgent health frames, 99 were released at 4 dB, 88 at 3 dB, 60 at 2.5 dB and 11 at 2 dB. Those that needed more than their first 6,652 steps stayed there while short frames kept arriving. With the short kind left out, the same budget released 99 at 3 dB and 96 at 2.5 dB. The ticket puts an urgent frame's turn ahead of the others, and doesn't limit that to its first. Raising `steps_per_bit` to 16 released 93 at 2.5 dB, but halved the short frames that were released.
2. **`give_up` has one number for all kinds, so README.md's example drops long frames that are clean.** With its `run(1000)` and `give_up(100_000)`, a noiseless frame of 16,384 bytes was dropped after 100,000 of the 131,135 steps that it needed, though it was urgent and had never backed up. A number that's large enough for such a kind keeps short false frames for much longer.
3. **One crash of static in a sync word can hide a noiseless beacon.** With the usual word at 60 percent and soft bits of 12 and -12, one wrong soft bit at full scale meant that no frame was queued. At a level of 32 it was released. That follows the rule for a match, but README.md only warns that a faint word can be missed.
