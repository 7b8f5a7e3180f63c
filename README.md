# fano
A Fano decoder for very long convolutional codes, which shares a limited work budget among faint satellite frames. It follows one promising path through the code's tree, and backs up or lowers its threshold when the evidence turns against it. Stubborn frames are paused so that easy ones finish first, and each is reported with the effort that it took. It takes frames that you've cut out, or finds them in a pass's stream.

Add it to a program with `stet add PATH/TO/THIS/FOLDER radio/fano`. Then:

    import radio/fano
    import random

    fn main() {
      code = fano.layland_lushbaugh
      channel = fano.Channel.at_db(2.5)  // About one bit in eleven is misheard.
      var rng = random.new(1)
      frames = ["battery 7.4 V", "panel -12 C"].map(telemetry => {
        channel.transmit(fano.encode(code, telemetry), edit rng)
      })

      for report in fano.decode_all(code, fano.Metric.new(channel), frames, 100_000) {
        result = match report.outcome {
          :released(telemetry) => telemetry.utf8_lossy()
          :bad_checksum => "bad checksum"
          :unfinished => "unfinished"
        }

        Console.print("frame {report.id}, {report.effort.steps} steps: {result}")
      }
    }

demo/main.stet decodes a whole pass with two budgets. Build it with `stet build demo/main.stet -o tmp/demo`, and run tmp/demo.

## Decoding a pass from its stream
A `Receiver` finds each frame by its sync word, turns it the right way up and measures its level. Here the stream is simulated, and arrives 100 soft bits at a time.

    import radio/fano
    import random

    // A beacon sends its sync word uncoded, highest bit first, and then its frame.
    fn beacon(telemetry: Str) -> List<Bool> {
      word = fano.usual_sync_word.flat_map(byte => List.filled_by(8, at => byte & (0x80 >> at) != 0))
      word + fano.encode(fano.layland_lushbaugh, telemetry)
    }

    fn print_reports(reports: [fano.ReceiverReport]) {
      for report in reports {
        result = match report.outcome {
          :released(telemetry) => telemetry.utf8_lossy()
          :bad_checksum => "bad checksum"
          :unfinished => "unfinished"
        }

        Console.print("at {report.position}, level {report.level.to_fixed(1)}: {result}")
      }
    }

    fn main() {
      var rng = random.new(1)
      loud = fano.Channel.new(32.0, 20.0).transmit(beacon("battery!"), edit rng)
      quiet = fano.Channel.new(8.0, 5.0).transmit(beacon("panel -3"), edit rng)
      stream = List.filled(5, i8(0)) + loud + quiet.map(bit => -bit)

      kind = fano.Kind.new(fano.usual_sync_word, 8)
      var receiver = fano.Receiver.new(fano.layland_lushbaugh, [kind])
      for piece in stream.chunks(100) {
        receiver.feed(piece)
        print_reports(receiver.run(1000))
        print_reports(receiver.give_up(100_000))  // See "Giving up" to choose this number.
      }

      receiver.end_pass()
      print_reports(receiver.run(100_000))
      print_reports(receiver.give_up())
    }

It prints:

    at 5, level 33.1: battery!
    at 323, level 7.9: panel -3

**The limit.** A faint sync word can be missed, and then its frame is never queued. A short or repetitive word, a low percent, or kinds that share a word give false frames, which hold memory and take turns until you give up on them.

In simulations at 60 percent, the usual word was missed about once in 90 times at 0.5 dB, once in 250 at 1 dB, and never in 10,000 at 2 dB. It matched falsely about once in 6 million soft bits of noise, and once in 2 million of clean random bits. Its first four bytes matched noise once in 4,500, and its first two once in 90. A false frame is as large as a real one, and a frame's own bits can match too. So give a kind with a megabyte of telemetry a longer word, or each of its beacons may start several false frames of 200 MB.

**Fading.** A Receiver fits each frame's metric to its quietest stretch, as "An amplitude" below says, so a strong beacon that fades or grows is still released. No choice suits every fade. A short dip that doesn't fill a group of 64 soft bits, or a fade into the noise, can still lose a frame.

## Giving up
A false frame may never finish, so a station that keeps listening has to give up on some. `give_up(min_steps)` drops the waiting frames that have had that many steps, whatever their kind, and whether they're real or false. No number suits every station.

**The limits.** The example's 100,000 suits its short kind and its long sync word, but it fails in both ways elsewhere:
- **Too low a number drops real frames, even clean ones.** A noiseless beacon of 16,384 bytes needs 131,135 steps, so the example's loop drops it.
- **Too high a number drops nothing, and memory keeps growing.** False frames share the budget, so if they come often, none gets that far. With the word `1a cf fc 1d` and 200 bytes, 5 million soft bits of noise left over 1,000 of them waiting, at 40 KB each, and the loop dropped none.

**To choose the number,** keep it between these two:
- Well above what your longest kind needs. A clean frame takes `frame_size(code, bytes) / 2` steps, and a faint one takes many times that. In "What to expect", the mean was 25 times as many at 2 dB and 150 times at 1.5 dB, and some frames need far more than the mean. A dropout costs steps too.
- Well below the steps that you run for each frame that won't finish. The example runs 10 steps for each soft bit, and `1a cf fc 1d` matches noise once in 4,500, so that's 45,000. Real frames' steps come out of the same budget.

If no number fits, make false matches rarer with a longer sync word or a higher percent, or run a larger budget. Or give a long kind a Receiver of its own, so that it can have its own number.

**When frames pile up,** lower the number. The frames that are waiting are `next_id()` less the reports that you've had from `run` and `give_up`, so count those. This keeps them to 200, by dropping at least half, starting with those that have had the most steps:

    if receiver.next_id() - reported > 200 {
      steps = receiver.unfinished().map(report => report.effort.steps).sorted()
      reported += receiver.give_up(steps[steps.size / 2]).size
    }

If one piece can bring hundreds of frames, use `while` in place of `if`. Real frames that are faint or long may be dropped too. Frames with equal steps go together, so if most have had none, this drops them all. `unfinished` lists every waiting frame, so don't call it after each piece just to count them.

## Urgent kinds
Short frames usually have their turns first, so a tight budget may never reach a long one. If that's the one that you need during the pass, mark its kind as urgent:

    short = fano.Kind.new([0x1a, 0xcf, 0xfc, 0x1d], 8, 80)
    health = fano.Kind.new(fano.usual_sync_word, 200, is_urgent: true)
    var receiver = fano.Receiver.new(fano.layland_lushbaugh, [short, health])

A health frame then has its first turn before any short frame takes another step, even one that's partway through a turn. That's enough for a frame that's heard well. Any number of kinds may be urgent. It changes only the order of the work, and not a frame's id, its outcome or the effort that it takes to finish.

**The limit.** A stubborn urgent frame can't starve the others. After its first turn it waits for theirs, and then it leads by at most one of their turns. If faint urgent frames need longer to themselves, raise `steps_per_bit`. Each false match of an urgent kind also gets a whole first turn ahead of the others, so give such a kind a good sync word.

## The calls
| Call | What it does |
|-|-|
| `layland_lushbaugh`, `Code.of(first, second)` | The usual code, of constraint length 32, or any rate 1/2 code of up to 64. |
| `encode(code, telemetry)`, `frame_size(code, bytes)` | The bits that a beacon sends, and how many there are. |
| `Channel.at_db(eb_n0)`, `Channel.new(amplitude, noise)` | Describes the link. Its `transmit(bits, edit rng)` simulates it. |
| `Metric.new(channel, spacing = 4)` | Says how far to trust a soft bit, and by how many bits of evidence the threshold moves. |
| `decode_all(code, metric, frames, budget)` | Decodes a batch, and gives one `Report` for each frame. Finished frames come first, in the order that they finished, and then the unfinished ones, in order of their ids. If any frame has an impossible size, the whole call fails. |
| `Scheduler.new(steps_per_bit = 4)` | For frames that keep arriving. `add(code, metric, soft)` queues one, and `run(budget)` returns those that finish. The rest stay paused, where `unfinished()` lists them and `give_up(min_steps = 0)` drops them. `spent` is the total of steps, and `next_id` is how many frames were added. |
| `Decoder.new(code, metric, soft)` | One frame by itself, with `run(limit)`, `outcome()` and `effort()`. |
| `Kind.new(sync_word, telemetry_size, percent = 60, is_urgent = false)` | A kind of frame to listen for. It has a sync word of 2 to 32 bytes, such as `usual_sync_word`, 1 to 1,048,576 bytes of telemetry, and a match of 1 to 100 percent. Anything else fails with `BadSetup`. |
| `Receiver.new(code, kinds, spacing = 4, steps_per_bit = 4)` | For a stream. Kinds are numbered from 0, and having none fails with `BadSetup`. `feed(soft)` hears a piece of any size, and `end_pass()` ends the pass. Neither takes a step. `run`, `unfinished`, `give_up` and `is_idle` are as a Scheduler's, with one budget for all kinds, and the counts are `spent()` and `next_id()`. Beside its id, outcome and effort, a `ReceiverReport` has its frame's `kind`, `position`, `level`, `is_upside_down` and `is_cut_short`. |

- **A frame** is the telemetry, its big-endian CRC-32, and a tail of zeros that's one shorter than the constraint length. Bytes go highest bit first. Only a Receiver finds where a frame starts. A frame with no telemetry can't be decoded: `encode` and `frame_size` answer for one, but under every code its size is refused with `BadFrameSize`, like any other impossible size.
- **A soft bit** is an i8: positive for a 1, negative for a 0, and larger the surer it is. Use 0 for one that was lost. 127, -127 and -128 mean that the receiver saturated, and stand for any louder level too. So give hard bits to a Decoder, a Scheduler or `decode_all` at a lower level. A Receiver takes them at any level, since it decodes 127 as 126, and -127 and -128 as -126. It does that before it turns a frame the right way up, and its matches, levels and groups use the soft bits as they were heard.
- **A metric** has to be built for about the channel that its frames were heard on. With `Channel.at_db(-6.0)`'s, or with soft bits an eighth of the amplitude that it expects, even a frame with no errors may never finish.
- **A step** is one move: forward a bit, back a bit, or lowering the threshold. A clean frame takes one for each bit. Setting a frame up and testing its checksum take time in proportion to its length, and aren't charged to the budget.
- **A budget**, or a Decoder's limit, is a `Size`, from 0 to 2^56. For no limit, pass `Size.largest()`. A number outside that range, such as `max_steps`, either won't compile or panics.
- **A turn** is `steps_per_bit` steps for each bit of the frame, and a frame is in its first turn until it has had that many. While any waiting frame is in its first turn, every step goes to such a frame, even if another is partway through a later turn, which it resumes afterwards. Among frames in their first turn, or among the rest if there are none, a step goes to the one that will have had the fewest by the end of its turn, and a tie goes to the one that was added first. So short frames have their first turns before long ones. That's the whole rule unless a Receiver has both urgent frames and others waiting.
- **An urgent frame** is any frame of an urgent kind, even if it's upside down or cut short. Urgent frames keep that order among themselves, and so do the others. A step goes to the first urgent frame, unless that has had its first turn and is held. It's held while any frame is in its first turn, or if the step would put it ahead of a waiting frame by more than one of that frame's turns. Then the step goes to the first frame that isn't urgent. A turn that's interrupted keeps its size, and is resumed afterwards. `unfinished` and `give_up` take no notice of urgency.
- **First turns need room.** A budget that's too small for the first turns of the frames that arrive can leave others waiting. A long frame of noise gets its whole first turn before a short faint frame has a second, and a long frame's first turn waits for those of shorter frames, unless it's urgent and they aren't.
- **A match** is any N soft bits in a row, for a sync word of N bits, where Q isn't 0 and 10,000 × S² is at least percent² × N × Q. S is their sum, with those negated where the word has a 0, and Q is the sum of their squares. Every match starts a frame, even inside another. If S is negative, the frame is upside down, and its soft bits are negated for decoding.
- **A level** is the mean absolute value of a frame's nonzero soft bits as they were heard, sync word included.
- **An amplitude** is what a frame's metric expects, with noise of 0.8 times that. Take the frame's nonzero soft bits as they were heard, sync word included, in groups of 64 from the start, and leave out a last group that isn't full. The amplitude is the frame's level, or twice the lowest mean absolute value of any group if that's less.
- **A position** counts the soft bits that were fed before a frame's sync word, in all passes.
- **A Receiver queues a frame** once its last soft bit is fed. Ids count from 0 in the order that frames end, and a tie goes to the lower kind.
- **Ending a pass** queues each frame whose sync word matched but whose end wasn't heard. It's cut short, with 0 for its missing soft bits, and takes its id as if the stream had gone on. Waiting frames stay, and no sync word or frame spans two passes.

## What to expect
bench/main.stet gave these for 1,000 frames of 64 bytes at each strength, with up to a million steps each. None was released wrongly.

| Eb/N0 | 0.5 dB | 1 dB | 1.5 dB | 2 dB | 3 dB | 6 dB |
|-|-:|-:|-:|-:|-:|-:|
| Recovered | 34.6% | 77.4% | 95.0% | 99.8% | 100% | 100% |
| Mean steps | 734,704 | 326,123 | 89,556 | 14,544 | 1,469 | 626 |

A step took about 9 ns on one core of a Xeon. A stubborn urgent frame and the frame that holds it take their steps alternately, which added about 13 ns to each, however many frames were waiting. So a budget took up to 2.5 times as long with an urgent kind as without, or 4.5 times for silent frames, whose steps are the cheapest. A waiting frame holds 12 bytes for each soft bit, so a frame with a megabyte of telemetry holds about 200 MB. Its place in the queue takes up to 160 bytes more, and the queue may keep spare places.

A `give_up` that drops nothing took under 50 ns, however many frames wait, so it's fine to call it after every piece. One that drops any frame rebuilds the queue. That takes time in proportion to all the waiting frames, which was 50 to 120 ns for each, plus the time to sort and free those that it drops. While it does, it needs room for the queue's places a second time. If a crowd waits and most calls would drop something, give up less often.

Feeding a Receiver took about 30 ns a soft bit for each kind, or up to 50 ns in pieces of one soft bit, however long the kind was. Queueing a short frame took about 20 µs more. Apart from its waiting frames, a Receiver keeps at most two of its longest beacons, at a byte for each soft bit, in a list that may have as much again to spare. It frees its queue's spare places as frames leave.

## What's proved
The proofs cover how frames are found, run and reported. That the search recovers what was sent, even from a clean frame, is only tested. The proofs also trust Stet's own libraries, such as its CRC-32.

**Every call returns.** Nothing in the package panics or loops forever, on any arguments that fit their types. The exceptions are running out of memory, and the limits on counting, which are checked on every call (see below).

No proof says how soon a call returns, since a budget limits steps and not time. With a budget of `Size.largest()`, one frame of noise can keep a call busy for years.

**Pauses**
- However a Decoder's steps are divided up by pauses, it ends in exactly the state that it would have reached straight through, so its outcome and effort are the same.
- Each report from `decode_all` or a Scheduler has just the outcome and effort that its own frame reaches in a Decoder by itself, in as many steps and without a pause.
- However a Scheduler's budget is split among calls of `run`, it gives the same reports in the same order, spends the same, and leaves the same frames waiting. That's for calls with no `add` or `give_up` between them.

**The budget**
- `Decoder.run`, `Scheduler.run` and `decode_all` never take more steps than they're given, and only take fewer if every frame has finished. The steps in the reports and in the waiting frames add up to what was spent.
- A Scheduler gives out turns as "A turn" above says. rota.stet has that rule, a step at a time.
- No frame takes a step beyond its first turn while another is waiting in its first turn.
- No step puts a frame ahead of a waiting one by more than one of the waiting frame's turns. The exception is a frame in its first turn, which may go any distance past one that has had its own.

Those rules don't say how long a frame waits. A long frame that needs a second turn can wait for many turns of short ones. Any frame that needs one, even an urgent frame, gets no steps for as long as new frames' first turns use up the budget.

**Reports**
- `decode_all` reports each frame's id exactly once. Its unfinished reports come last, in order of their ids. In a Scheduler, each id stays waiting until `run` or `give_up` reports it. `run` never reports a frame as unfinished, and `unfinished` and `give_up` always do. Those two list just the frames that they should, in order of their ids.
- An outcome is `unfinished` exactly when its frame's search hasn't reached the end. Otherwise the telemetry is released exactly when the message that the search found ends in its CRC-32. That holds for a Decoder, a Scheduler and `decode_all`.
- Soft bits are refused exactly when their number isn't the `frame_size` of one or more bytes of telemetry, and a refused frame leaves a Scheduler as it was.
- Released telemetry is never empty.

**A Receiver**
- A kind is refused exactly when it's outside the limits above, and a Receiver exactly when it has no kinds.
- `feed` and `end_pass` queue just the frames that "The calls" describes, in that order, and take no steps. pass.stet has those rules. Each match in a pass gives exactly one frame by the end of that pass, and nothing else gives one.
- However a stream is cut into pieces, the same frames are queued, with the same ids. They also take their turns in the same order, if you don't run or give up between the pieces.
- Each report has its own frame's kind, position and level, and says truly whether it was upside down or cut short. It has the outcome and effort that the frame reaches in a Decoder by itself, with the metric for its amplitude.
- Its `run`, `unfinished` and `give_up` follow the same rules as a Scheduler's, apart from urgent frames. So they keep the budget, give out the same turns however it's split, and report each frame once, with telemetry only if its checksum is valid.

**Urgent kinds**
- A frame is urgent exactly when its kind is, and steps are given out as "An urgent frame" above says. rota.stet has that rule too.
- A frame that finishes has the same id, outcome and effort whether or not its kind is urgent.
- If `run` leaves an urgent frame in its first turn, only urgent frames took steps in that call.
- The limits under "The budget" hold for urgent frames too, except that an urgent frame in its first turn may go any distance past a frame that isn't urgent.
- If every waiting frame is urgent, `run` shares its budget just as if none were.

**Memory**
- Running a Decoder allocates no memory, and nor does a frame's turn in a Scheduler. The compiler checks that in this package's own build, but not in your program's. That the queue allocates none between turns is only tested.

proved.stet has the claims that compare several calls.

## What's checked on every call
- A finished frame's CRC-32. A wrong path through noise can still match by chance, about once in 2^32, and a CRC is no defense against forgery. One plain pattern always matches: all ones, as the four bytes `ff ff ff ff`. With some short codes, a stuck receiver can give that.
- That the counts have room. `run` requires that a Decoder's steps, or a Scheduler's `spent`, plus the new budget come to at most `max_steps`, which is 2^61. A Receiver's `run` requires the same. `add` requires that `next_id` is below 2^56. `feed` requires that its piece is no larger than `room()`, which starts at 2^55 soft bits divided by the number of kinds, and that leaves room for every id. Otherwise the call panics before it changes anything. Any of them would take decades of work to reach, and `decode_all` never does. If your program has a `must` line about panics, it has to prove these, so test them before a call in a loop.

## What's only tested
- That the search is Fano's algorithm, by comparing its path and its counts with a textbook version's, and that it recovers faint frames. No proof says that released telemetry is what was sent.
- That a Receiver recovers beacons that fade, and hard bits at full scale. What's proved is which soft bits and which metric it decodes them with.
- That a frame takes 12 bytes for each soft bit, that it doesn't grow while it waits in a Scheduler, and that its decoder is freed once it has left. memory.tests counts the bytes that are allocated.
- That a Receiver's memory doesn't grow as it listens, or with the frames that it has reported. That small pieces aren't much slower than large ones is only measured.
- That a `give_up` that drops nothing, and a `run` with urgent kinds, don't slow down as more frames wait. test/give_up_speed.stet and test/urgent_speed.stet time them.
- That two whole Receivers agree over many calls, if one has only urgent kinds and the other has none. What's proved is the choice of steps in each `run`.
- That `decode_all` keeps its finished reports in the order that they finished.
- That `frame_size` is the number of bits that `encode` gives. The proofs of which sizes are refused, and of where a frame ends in a stream, rely on it.
- The encoder and the simulated channel, and that the metric fits what a channel delivers, however loud it is. The metric clamps its scores to their range, and it's only tested that this never changes one.
