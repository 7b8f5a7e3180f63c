# fano
This Stet package recovers telemetry from a satellite beacon that's barely louder than the noise. You give it what your radio heard during a pass, and it finds the frames, corrects their errors and returns the telemetry whose checksum is valid.

It's for beacons with very long convolutional codes, where each bit is mixed with dozens of earlier ones. There are too many possible messages to try them all, so it uses Fano's algorithm, which follows one promising guess and backs up when the evidence turns against it. A clear frame is decoded quickly, but a very faint one could take forever. So you set a budget for the work, and the package pauses stubborn frames to let the easy ones finish first.

## Decoding a pass
Make a program, and add the package to it:

```sh
stet new station tool empty
cd station
stet add PATH/TO/THIS/FOLDER radio/fano
```

You need three terms to read the example:
- A **soft bit** is what the radio heard of one bit, as an i8. It's positive for a 1, negative for a 0, and larger the surer it is. Use 0 for one that was lost.
- A **sync word** is the fixed pattern that a beacon sends before each frame, so that the frame can be found.
- A **step** is the unit of work. A frame with no errors takes one step for each bit that it carries, and a faint one takes many more.

Put this in src/main.stet. It simulates a pass with two beacons, and feeds it to a `Receiver` 100 soft bits at a time. In a real station, the stream would come from your radio.

```stet
import radio/fano
import random

// A beacon sends its sync word uncoded, highest bit first, and then its frame. This one uses the
// usual code, which is Layland and Lushbaugh's.
fn beacon(telemetry: Str) -> List<Bool> {
  word = fano.usual_sync_word.flat_map(byte => List.filled_by(8, at => byte & (0x80 >> at) != 0))
  word + fano.encode(fano.layland_lushbaugh, telemetry)
}

// Each channel has a signal of one strength, and noise of another. The second beacon is quieter,
// and its signs are all reversed, as a radio may give them.
fn simulated_pass() -> List<i8> {
  var rng = random.new(1)
  loud = fano.Channel.new(32.0, 20.0).transmit(beacon("battery!"), edit rng)
  quiet = fano.Channel.new(8.0, 5.0).transmit(beacon("panel -3"), edit rng)
  List.filled(5, i8(0)) + loud + quiet.map(bit => -bit)
}

fn print_reports(reports: [fano.ReceiverReport]) {
  for report in reports {
    result = match report.outcome {
      :released(telemetry) => telemetry.utf8_lossy()
      :bad_checksum => "bad checksum"
      :unfinished => "unfinished"
    }

    Console.print("at {report.position}, level {report.level.to_fixed(1)}: {result}")
  }
}

fn main() {
  // Listen for one kind of frame, which has the usual sync word and 8 bytes of telemetry.
  kind = fano.Kind.new(fano.usual_sync_word, 8)
  var receiver = fano.Receiver.new(fano.layland_lushbaugh, [kind])
  for piece in simulated_pass().chunks(100) {
    receiver.feed(piece)
    print_reports(receiver.run(1000))  // This takes at most 1,000 steps.
    print_reports(receiver.give_up(100_000))  // This drops frames that have had 100,000.
  }

  // The satellite has set, so spend a last budget, and drop whatever is left.
  receiver.end_pass()
  print_reports(receiver.run(100_000))
  print_reports(receiver.give_up())
}
```

`stet run src/main.stet` then prints where each beacon began, how loud it was and what it said:

```text
at 5, level 33.1: battery!
at 323, level 7.9: panel -3
```

Each frame is reported once, when it finishes or when you give up on it. Its outcome is `released` with its telemetry, `bad_checksum` if the search ended on a wrong message, or `unfinished` if it needed more steps. The example's 100,000 doesn't suit every station, so read [Giving up](#giving-up) before you copy it.

## What you can rely on
It's proved that the package never exceeds your budget, that pausing a frame doesn't change its result or its steps, and that no frame is lost or reported twice. It's also proved that telemetry is only released with a valid checksum, and that it doesn't matter how you cut a stream into pieces.

It's only tested that the search recovers what was sent, even from a clean frame. The package's speed and most of its memory limits are only tested too. [What's proved](#whats-proved) has the exact statements.

The rest of this page is for reference.

## Limits
- **A sync word can be missed,** and then its frame is never queued. What's heard has to match the word by its kind's percent, which is 60 by default. In simulations at that percent, the usual word was missed about once in 90 times at 0.5 dB, once in 250 at 1 dB, and never in 10,000 at 2 dB.
- **One crash of static in a sync word can hide a quiet beacon.** If one of the usual word's soft bits is wrong and at 127, a noiseless beacon at 16 and -16 is still found, but one at 15 and -15 isn't.
- **A sync word can match by chance.** The false frame is as large as a real one, and holds memory and uses steps until you give up on it. The usual word matched about once in 6 million soft bits of noise, and once in 2 million of clean random bits. Its first four bytes matched noise once in 4,500, and its first two once in 90. A repetitive word, a low percent, or kinds that share a word give more false frames. A frame's own bits can match too, so give a kind with a megabyte of telemetry a longer word.
- **A dropout of 32 soft bits in a row can cost about half a million steps.** A noiseless beacon of 64 bytes takes 575 steps. It took 28,732 with 24 soft bits lost, and 451,600 with 32, so the example would give up on it.
- **Some fades lose a frame.** A Receiver allows for a strong beacon that fades or grows, but not for a dip that doesn't fill a group of 64 soft bits, or a fade into the noise.
- **A checksum can be fooled.** A wrong message matches by chance about once in 2^32, and a CRC is no defense against forgery. The four bytes `ff ff ff ff` have a checksum that's all ones too. So with a short code, such as `Code.of(7, 5)`, an idle pattern of 1, 0, 1, 0 or a stuck radio can pass for that telemetry.

## Giving up
A false frame may never finish, so a station that keeps listening has to give up on some. `give_up(min_steps)` drops the waiting frames that have had that many steps, whatever their kind, and whether they're real or false. Choose a number between these two:
- **Well above what your longest kind needs,** or real frames are dropped. A clean frame takes `frame_size(code, bytes) / 2` steps, which is 131,135 for 16,384 bytes, so the example would drop that. A faint one takes many times as many, as [Costs](#costs) shows, and some need far more than the mean.
- **Well below the steps that you run for each frame that won't finish,** or none gets that far, and memory keeps growing. The example runs 10 steps for each soft bit, so if a word matches noise once in 4,500, that's 45,000, less what real frames use. With the word `1a cf fc 1d` and 200 bytes, 5 million soft bits of noise left over 1,000 frames waiting, and the example's loop dropped none.

If no number fits, use a longer sync word, a higher percent or a larger budget. Or give a long kind a Receiver of its own, so that it can have its own number.

When frames pile up, lower the number. The frames that are waiting are `next_id()` less the reports that you've had from `run` and `give_up`, which is much cheaper to count than `unfinished()` is to list. This keeps them to 200, by dropping at least half, starting with those that have had the most steps:

```stet
if receiver.next_id() - reported > 200 {
  steps = receiver.unfinished().map(report => report.effort.steps).sorted()
  reported += receiver.give_up(steps[steps.size / 2]).size
}
```

If one piece can bring hundreds of frames, use `while` in place of `if`. Real frames that are faint or long may be dropped too. Frames with equal steps go together, so if most have had none, this drops them all.

## How the budget is shared
Frames take turns. A **turn** is `steps_per_bit` steps for each bit of the frame, and a frame is in its first turn until it has had that many. The default of 4 is enough for a frame that's heard well. Each step is given out in this order:
1. Frames in their first turns come before the rest.
2. Then comes the frame that will have had the fewest steps by the end of its turn.
3. A tie goes to the frame that was added first.

A turn that's interrupted keeps its size, and is resumed afterwards.

So short frames have their first turns before long ones, and a long frame of noise has its whole first turn before a short faint one has a second. Nothing limits how long a frame waits. A long frame's second turn can wait for many turns of short ones, and no frame gets a second turn while new frames' first turns use up the budget.

### Urgent kinds
A tight budget may never reach a long frame. If that's the one that you need during the pass, mark its kind as urgent. Any number of kinds may be.

```stet
short = fano.Kind.new([0x1a, 0xcf, 0xfc, 0x1d], 8, 80)
health = fano.Kind.new(fano.usual_sync_word, 200, is_urgent: true)
var receiver = fano.Receiver.new(fano.layland_lushbaugh, [short, health])
```

Urgent frames keep the order above among themselves, and so do the others. A step goes to the first urgent frame, even if another frame is partway through a turn. But once that urgent frame has had its first turn, it's held while any frame is in its first turn, or if the step would put it ahead of a waiting frame by more than one of that frame's turns. Then the step goes to the first frame that isn't urgent. `unfinished` and `give_up` take no notice of urgency.

So a stubborn urgent frame can't starve the others. If faint urgent frames need longer to themselves, raise `steps_per_bit`. Each false match of an urgent kind gets a whole first turn ahead of the others, so give such a kind a good sync word.

## The calls
| Call | What it does |
|-|-|
| `Kind.new(sync_word, telemetry_size, percent = 60, is_urgent = false)` | Describes a kind of frame to listen for. It has a sync word of 2 to 32 bytes, such as `usual_sync_word`, and 1 to 1,048,576 bytes of telemetry. The word has to match by `percent`, which is from 1 to 100. Anything else fails with `BadSetup`. |
| `Receiver.new(code, kinds, spacing = 4, steps_per_bit = 4)` | Decodes a stream, with one budget for all its kinds. They're numbered from 0, and having none fails with `BadSetup`. |
| `feed(soft)`, `end_pass()` | A Receiver hears a piece of any size, or ends the pass. Neither takes a step. |
| `run(budget)` | A Receiver or a Scheduler takes steps, and reports the frames that finish, in the order that they do. The rest stay paused. |
| `unfinished()`, `give_up(min_steps = 0)` | These list or drop waiting frames, in order of their ids. |
| `is_idle()`, `spent()`, `next_id()` | These say whether no frame is waiting, how many steps have been taken, and how many frames have been queued. A Scheduler has the last two as fields. |
| `Scheduler.new(steps_per_bit = 4)` | Decodes frames that you've cut out yourself, as they arrive. `add(code, metric, soft)` queues one, and returns its id. |
| `decode_all(code, metric, frames, budget)` | Decodes a batch of such frames, and reports each. Finished frames come first, in the order that they finished, and then the rest by id. If any frame has an impossible size, the whole call fails. |
| `Decoder.new(code, metric, soft)` | Decodes one frame by itself, with `run(limit)`, `outcome()` and `effort()`. |
| `Channel.at_db(eb_n0)`, `Channel.new(amplitude, noise)` | Describes the link. Its `transmit(bits, edit rng)` simulates it. |
| `Metric.new(channel, spacing = 4)` | Makes a **metric**, which says how far to trust each soft bit. The search backs up when its path scores below a threshold, which moves by `spacing` bits of evidence at a time. |
| `layland_lushbaugh`, `Code.of(first, second)` | The usual code has a constraint length of 32. You can use any rate 1/2 code of up to 64. |
| `encode(code, telemetry)`, `frame_size(code, bytes)` | These give the bits that are sent for a frame, and how many there are. |

A `Report` has its frame's `id`, `outcome` and `effort`. A `ReceiverReport` also has its `kind`, `position`, `level`, `is_upside_down` and `is_cut_short`.

demo/main.stet shows a Scheduler with two budgets. Run it with `stet run demo/main.stet`.

### Frames and steps
- **A frame** is the telemetry, its big-endian CRC-32, and a tail of zeros that's one shorter than the constraint length. Bytes go highest bit first. Soft bits that aren't one whole frame are refused with `BadFrameSize`. So is a frame with no telemetry, though `encode` and `frame_size` answer for one.
- **Full scale** is 127, -127 or -128. It means that the radio saturated, and stands for any louder level too. So if your radio only gives hard bits, pass them to a Decoder, a Scheduler or `decode_all` at a lower level. A Receiver takes them at any level.
- **A metric** that you make has to be for about the channel that its frames were heard on. With `Channel.at_db(-6.0)`'s, or with soft bits an eighth of the amplitude that it expects, even a frame with no errors may never finish. A Receiver makes its own.
- **An effort** counts a frame's steps. Each moves forward a bit, retreats a bit or lowers the threshold, and the last two are also counted separately. Setting a frame up and testing its checksum take time in proportion to its length, and aren't charged to the budget.
- **A budget**, or a Decoder's limit, is a `Size`, from 0 to 2^56. For no limit, pass `Size.largest()`, though one frame of noise can then keep a call busy for years. A number outside that range, such as `max_steps`, either won't compile or panics.

### How a Receiver finds and readies a frame
- **A match** is any N soft bits in a row, for a sync word of N bits, where Q isn't 0 and 10,000 × S² is at least percent² × N × Q. S is their sum, with those negated where the word has a 0, and Q is the sum of their squares. Every match starts a frame, even inside another. If S is negative, the frame is upside down.
- **A frame is queued** once its last soft bit is fed. Ids count from 0 in the order that frames end, and a tie goes to the lower kind.
- **Ending a pass** queues each frame whose sync word matched but whose end wasn't heard. It's cut short, with 0 for its missing soft bits, and takes its id as if the stream had gone on. Waiting frames stay, and no sync word or frame spans two passes.
- **Its position** counts the soft bits that were fed before its sync word, in all passes.
- **Its level** is the mean absolute value of its nonzero soft bits, sync word included.
- **Its amplitude** is what its metric expects, with noise of 0.8 times that. Take the same soft bits in groups of 64 from the start, and leave out a last group that isn't full. The amplitude is the level, or twice the lowest mean absolute value of any group if that's less.
- **For decoding,** 127 becomes 126, and -127 and -128 become -126. Then the soft bits are negated if the frame is upside down. Matches, levels and amplitudes use them as they were heard.

## Costs
bench/main.stet gave these for 1,000 frames of 64 bytes at each strength, with up to a million steps each. None was released wrongly.

| Eb/N0 | 0.5 dB | 1 dB | 1.5 dB | 2 dB | 3 dB | 6 dB |
|-|-:|-:|-:|-:|-:|-:|
| Recovered | 34.6% | 77.4% | 95.0% | 99.8% | 100% | 100% |
| Mean steps | 734,704 | 326,123 | 89,556 | 14,544 | 1,469 | 626 |

These times were measured on one core of a Xeon:
- **A step** took about 9 ns. A stubborn urgent frame and the frame that holds it take their steps alternately, which added about 13 ns to each, however many frames were waiting. So a budget took up to 2.5 times as long with an urgent kind as without, or 4.5 times for silent frames.
- **Feeding** took about 30 ns a soft bit for each kind, however long the kind was, or up to 50 ns in pieces of one soft bit. Queueing a short frame took about 20 µs more.
- **Giving up** took under 50 ns if it dropped nothing, however many frames were waiting, so it's fine to call after every piece. Dropping any frame rebuilds the queue, which took 50 to 120 ns for each waiting frame, plus the time to sort and free those that were dropped. If a crowd waits and most calls would drop something, give up less often.

A waiting frame holds 12 bytes for each soft bit, which is about 200 MB for a megabyte of telemetry. Its place in the queue takes up to 160 bytes more, and a rebuild needs room for those places a second time. The queue may keep spare places, which a Receiver frees as frames leave. Apart from its waiting frames, a Receiver keeps at most two of its longest beacons, at a byte for each soft bit, in a list that may have as much again to spare.

## What's proved
The proofs cover how frames are found, run and reported. They trust Stet's own libraries, such as its CRC-32. Whatever they say of a Scheduler's `run`, `unfinished` and `give_up` holds for a Receiver's too.

**Every call returns.** Nothing panics or loops forever, on any arguments that fit their types, unless memory runs out or a count is full (see below). No proof says how soon a call returns.

**The budget**
- `Decoder.run`, `Scheduler.run` and `decode_all` never take more steps than they're given, and only take fewer if every frame has finished. The steps in the reports and in the waiting frames add up to what was spent.
- Steps are given out just as [How the budget is shared](#how-the-budget-is-shared) says, and a frame is urgent exactly when its kind is. rota.stet has those rules.
- No frame takes a step beyond its first turn while another is waiting in its first turn.
- No step puts a frame ahead of a waiting one by more than one of the waiting frame's turns. There are two exceptions, both for a frame in its first turn. It may go any distance past a frame that has had its own, and if it's urgent, past one that isn't.
- If `run` leaves an urgent frame in its first turn, only urgent frames took steps in that call.
- If every waiting frame is urgent, `run` shares its budget just as if none were.

**Pauses**
- However a Decoder's steps are divided up by pauses, it ends in exactly the state that it would have reached straight through.
- Each report has just the outcome and effort that its own frame reaches in a Decoder by itself, in as many steps. So a frame that finishes has the same ones whether or not it's urgent.
- However a Scheduler's budget is split among calls of `run`, with no other change between them, it gives the same reports in the same order, spends the same, and leaves the same frames waiting.

**Reports**
- Each id stays waiting until `run` or `give_up` reports it, once. `run` never reports a frame as unfinished. `unfinished` and `give_up` always do, and list just the frames that they should, in order of their ids.
- `decode_all` reports each id exactly once. Its unfinished reports come last, in order of their ids.
- An outcome is `unfinished` exactly when its frame's search hasn't reached the end. Otherwise the telemetry is released exactly when the message that the search found ends in its CRC-32. Released telemetry is never empty.
- Soft bits are refused exactly when their number isn't the `frame_size` of one or more bytes of telemetry, and a refused frame leaves a Scheduler as it was.

**Streams**
- A kind is refused exactly when it's outside its limits, and a Receiver exactly when it has no kinds.
- `feed` and `end_pass` take no steps, and queue just the frames that [How a Receiver finds and readies a frame](#how-a-receiver-finds-and-readies-a-frame) describes, with those ids, soft bits and metrics. pass.stet has those rules. Each match gives exactly one frame by the end of its pass, and nothing else gives one.
- However a stream is cut into pieces, the same frames are queued, with the same ids. They also take their turns in the same order, if you don't run or give up between the pieces.
- Each report has its own frame's kind, position and level, and says truly whether it was upside down or cut short.

**Memory.** Running a Decoder allocates none, and nor does a frame's turn. The compiler checks that in this package's own build, but not in your program's.

### What's checked on every call
A call panics, before it changes anything, if one of these counts would overflow. That would take decades of work, and can't happen in `decode_all`. If your program has a `must` line about panics, it has to prove these, so test them before a call in a loop.
- `run` requires that the steps so far plus the new budget come to at most `max_steps`, which is 2^61.
- `add` requires that `next_id` is below 2^56.
- `feed` requires that its piece is no larger than `room()`, which starts at 2^55 soft bits divided by the number of kinds.

### What's only tested
- The search is Fano's algorithm, with the same path and counts as a textbook version.
- It recovers what was sent, including faint frames, beacons that fade and hard bits at full scale.
- The encoder and the simulated channel are right, and the metric fits what a channel delivers, however loud it is. The metric clamps its scores to their range, and that never changes one.
- `frame_size` is the number of bits that `encode` gives. The proofs of which sizes are refused, and of where a frame ends in a stream, rely on that.
- `decode_all` keeps its finished reports in the order that they finished.
- Two whole Receivers agree over many calls, if one has only urgent kinds and the other has none.
- A frame takes the memory that [Costs](#costs) gives, doesn't grow while it waits, isn't copied when others are dropped, and is freed when it leaves. The queue allocates nothing between turns, and a Receiver doesn't grow as it listens or reports.
- A `give_up` that drops nothing, and a `run` with urgent kinds, don't slow down as more frames wait. That small pieces aren't much slower than large ones is only measured.
