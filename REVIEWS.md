# Reviews

## 2027-01-07, after urgent kinds (e8cd23a)
One bug was found, and it's in speed. No wrong answer, lost frame or panic was found.

**What was tried,** through built callers that aren't committed:
- 500 random Receivers, against a separate model of the encoder, the metric, the search, matching and the order of turns. They had codes of constraint length 1 to 64, levels from 1 to saturation, shared sync words, urgent kinds, and frames that were upside down or cut short. All 7,514 frames had the same reports, in the same order.
- A receiver that sticks high or low after a sync word, frames that lack up to 100 soft bits, and crashes of static. Nothing was released that wasn't sent.
- Busy passes with faint urgent frames, and the same streams with and without urgency, comparing answers and times.

### Bug: with an urgent kind, `run` can take minutes among a crowd of waiting frames
**Input.** Use the usual code and the defaults, and three kinds at 80 percent. Kind 0 has `1a cf fc 1d` and 8 bytes. Kind 1 has `93 0b 51 de` and 9 bytes. Kind 2 has the usual sync word and 8 bytes, and is urgent. A silent beacon is a sync word, as soft bits of 32 and -32, and then a frame of 0s. Repeat this round, without giving up on any frame:

1. Feed a silent beacon of kind 1, and run 1,000 steps.
2. Feed a silent beacon of kind 0 and one of kind 2, and run 3,000 steps.

**The right answer.** 10,000 rounds are 40 million steps, so their calls of `run` should take about a second at most. README.md says that a step takes about 9 ns, and about 12 ns more when an urgent frame alternates with another. A budget is also a station's only way to limit how long `run` takes.

**What it did.** They took over two minutes, which is 600 times as long as without urgency. The more frames were waiting, the longer the same budget took. The last `run(3000)` took 42 ms, against 0.01 ms.

| Rounds | Frames left waiting | Time in `run`, kind 2 urgent | Kind 2 not urgent |
|-:|-:|-:|-:|
| 1,000 | 3,000 | 0.7 s | 0.02 s |
| 3,000 | 9,000 | 6 s | 0.06 s |
| 10,000 | 30,000 | 126 s | 0.2 s |

README.md suggests raising `steps_per_bit` for faint urgent frames. At 64, with both budgets 16 times as large, 3,000 rounds took 95 s against 0.8 s.

Those rounds were made to show it, but ordinary streams have it less severely. 30,000 beacons at 0 dB, chosen at random from three kinds of 8, 9 and 8 bytes, with 10 steps for each soft bit, took 4.1 s with the last kind urgent and 0.8 s without. Single calls of about 3,000 steps took 15 ms or more.

### For the owner to decide
Each of these follows README.md, so none is counted as a bug.

1. **An urgent frame that needs a second turn gets none in a busy pass.** This is the open question in NOTES.md. The pass was like the ticket's: a 200-byte health frame after every 30 short ones at 1 dB, with clean sync words and one step for each soft bit. Of 100 urgent health frames, 99 were released at 4 dB, 88 at 3 dB, 60 at 2.5 dB and 11 at 2 dB. Those that needed more than their first 6,652 steps stayed there while short frames kept arriving. With the short kind left out, the same budget released 99 at 3 dB and 96 at 2.5 dB. The ticket puts an urgent frame's turn ahead of the others, and doesn't limit that to its first. Raising `steps_per_bit` to 16 released 93 at 2.5 dB, but halved the short frames that were released.
2. **`give_up` has one number for all kinds, so README.md's example drops long frames that are clean.** With its `run(1000)` and `give_up(100_000)`, a noiseless frame of 16,384 bytes was dropped after 100,000 of the 131,135 steps that it needed, though it was urgent and had never backed up. A number that's large enough for such a kind keeps short false frames for much longer.
3. **One crash of static in a sync word can hide a noiseless beacon.** With the usual word at 60 percent and soft bits of 12 and -12, one wrong soft bit at full scale meant that no frame was queued. At a level of 32 it was released. That follows the rule for a match, but README.md only warns that a faint word can be missed.

## 2027-01-07, a second look at the same code (aae24e8)
One more bug was found, and it's also in speed. No wrong answer, lost frame or panic was found. The code hasn't changed, so the bug above is still open.

**What was tried,** through a built program that imports the package and isn't committed:
- README.md's two example programs, and its receiving loop over long streams of noise and of faint beacons.
- 8,136 frames in random batches, with repeated frames, codes of constraint length up to 64, spacings from 1 to 255, and amplitudes and noise from 1e-300 to 1e300. `decode_all`, a Decoder, and a Scheduler whose budget was split at random all agreed. Running a copy of that Scheduler didn't disturb it.
- A batch of 100,000 tied frames, which took 1.2 s, and noisy frames of a megabyte in a batch and in a Scheduler, which took about 200 MB each, as README.md says.
- Beacons that fade, drop out, clip, have an offset or are heard as hard bits, and repeating patterns after a sync word.
- Two kinds that share a sync word, telemetry that contains the word, the same pass twice, and ending a pass twice.

### Bug: README.md's receiving loop can spend minutes in calls of `give_up` that drop nothing
**Input.** Use the loop in "Decoding a pass from its stream" as it stands, with its one kind of 8 bytes. For each 100 soft bits it calls `feed`, `run(1000)` and `give_up(100_000)`. Give it 40,000 beacons of random telemetry, back to back, through `Channel.at_db(0.0)`. That's 12.7 million soft bits, or 22 minutes at 9,600 a second. No kind is urgent.

**The right answer.** It should take a few seconds. No frame gets beyond 4,064 steps, so `give_up` never has one to drop. With that call left out, the same 9,415 frames finish in the same order in 2.2 s. README.md tells every station to call it, and lists no cost for it.

**What it did.** The calls of `give_up` took 82 s in one run and 120 s in another, and all returned empty lists. The time grows with the square of the stream's length. The last call took 1.3 ms, which is over 100 times as long as a `run(1000)`. A live station at that rate would still keep up at that point, so it's worst when decoding a recording.

| Beacons | Frames left waiting | Time in `feed` and `run` | Time in `give_up` |
|-:|-:|-:|-:|
| 3,000 | 2,228 | 0.3 s | 0.6 s |
| 10,000 | 7,320 | 0.8 s | 7 s |
| 40,000 | 29,227 | 3.5 s | 120 s |

It needs no beacons at all. With the word `1a cf fc 1d` at the default 60 percent, 35 million soft bits of Gaussian noise, or an hour's worth, took 75 s in `give_up` and 6 s in the rest.

### For the owner to decide
Each of these follows README.md's rules, so none is counted as a bug.

1. **`give_up(100_000)` drops no false frames once they come too often, so memory keeps growing.** README.md's example has that call so that they don't wait forever. But they share the budget evenly, and if it can't give each of them 100,000 steps, none gets there. In that hour of noise, with a 200-byte kind, none was dropped and none passed 58,784 steps. 7,852 were left waiting, and the program had grown to 311 MB. A station can't give up on frames by age or by id, so it has to choose a lower number or drop them all.
2. **A noiseless beacon is lost if its level changes a lot partway.** Take the usual word and the bytes 0 to 63, with the first half of the beacon at 64 and -64, and the second half at 8 and -8. Every sign is right, but it was unfinished after a billion steps, and so was one with the quiet half first. All at 8, or with 12 in place of 8, it was released in 575. Noiseless 1 KB beacons that faded evenly from 64 to 6 were unfinished after 20 million. README.md warns of a metric that doesn't fit, but a Receiver chooses its own, and a tumbling satellite fades.
3. **Hard bits at full scale lose two thirds of the frames that a slightly lower level recovers.** 1,000 beacons of 64 bytes at 3 dB were reduced to their signs, and given a million steps each. A Receiver released 245 when they were fed as 127 and -127, and 780 as 126 and -126. README.md says that 127 stands for any louder level, but it's also the natural choice for a radio that only gives hard bits.
4. **A short dropout costs a great many steps.** Noiseless 64-byte beacons with 24 soft bits in a row set to 0 took a median of 42,000 steps. With 32 they took 590,000, and with 40 they took 5 million. All were released in the end, but README.md's `give_up(100_000)` would drop the last two. It only says to use 0 for a lost bit.
5. **An idle pattern can pass for `ff ff ff ff`.** With `Code.of(7, 5)` and a 4-byte kind, a sync word and then 1, 0, 1, 0 and so on released that telemetry. README.md names this gap, but only for a stuck receiver. With the usual code, no pattern that repeats every four bits released anything, for kinds of 1 to 8 bytes.
