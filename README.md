# fano
A Fano decoder for very long convolutional codes, which shares a limited work budget among faint satellite frames. It follows one promising path through the code's tree, and backs up or lowers its threshold when the evidence turns against it. Stubborn frames are paused so that easy ones finish first, and each is reported with the effort that it took.

Add it to a program with `stet add PATH/TO/THIS/FOLDER radio/fano`. Then:

    import radio/fano
    import random

    fn main() {
      code = fano.layland_lushbaugh
      channel = fano.Channel.at_db(2.5)  // About one bit in eleven is misheard.
      var rng = random.new(1)
      frames = ["battery 7.4 V", "panel -12 C"].map(telemetry => {
        channel.transmit(fano.encode(code, telemetry), edit rng)
      })

      for report in fano.decode_all(code, fano.Metric.new(channel), frames, 100_000) {
        result = match report.outcome {
          :released(telemetry) => telemetry.utf8_lossy()
          :bad_checksum => "bad checksum"
          :unfinished => "unfinished"
        }

        Console.print("frame {report.id}, {report.effort.steps} steps: {result}")
      }
    }

demo/main.stet decodes a whole pass with two budgets. Build it with `stet build demo/main.stet -o tmp/demo`, and run tmp/demo.

## The calls
| Call | What it does |
|-|-|
| `layland_lushbaugh`, `Code.of(first, second)` | The usual code, of constraint length 32, or any rate 1/2 code of up to 64. |
| `encode(code, telemetry)`, `frame_size(code, bytes)` | The bits that a beacon sends, and how many there are. |
| `Channel.at_db(eb_n0)`, `Channel.new(amplitude, noise)` | Describes the link. Its `transmit(bits, edit rng)` simulates it. |
| `Metric.new(channel, spacing = 4)` | Says how far to trust a soft bit, and by how many bits of evidence the threshold moves. |
| `decode_all(code, metric, frames, budget)` | Decodes a batch, and gives one `Report` for each frame. |
| `Scheduler.new(steps_per_bit = 4)` | For frames that keep arriving. `add(code, metric, soft)` queues one, and `run(budget)` returns those that finish. The rest stay paused, where `unfinished()` lists them and `give_up(min_steps = 0)` drops them. `spent` is the total of steps. |
| `Decoder.new(code, metric, soft)` | One frame by itself, with `run(limit)`, `outcome()` and `effort()`. |

- **A frame** is the telemetry, its big-endian CRC-32, and a tail of zeros that's one shorter than the constraint length. Bytes go highest bit first. Finding where a frame starts is up to the caller.
- **A soft bit** is an i8: positive for a 1, negative for a 0, and larger the surer it is. Use 0 for one that was lost.
- **A step** is one move: forward a bit, back a bit, or lowering the threshold. A clean frame takes one for each bit.
- **A turn** is `steps_per_bit` steps for each bit of the frame. The next one goes to the frame that will have had the fewest steps by the end of it, and a tie goes to the frame that was added first.

## What to expect
bench/main.stet gave these for 1,000 frames of 64 bytes at each strength, with up to a million steps each. None was released wrongly.

| Eb/N0 | 0.5 dB | 1 dB | 1.5 dB | 2 dB | 3 dB | 6 dB |
|-|-:|-:|-:|-:|-:|-:|
| Recovered | 34.6% | 77.4% | 95.0% | 99.8% | 100% | 100% |
| Mean steps | 734,705 | 326,123 | 89,556 | 14,544 | 1,469 | 626 |

A step took about 9 ns on one core of a Xeon. A waiting frame holds 12 bytes for each soft bit, so a frame with a megabyte of telemetry holds about 200 MB.

## What's proved
These cover every call that returns.
- However a Decoder's steps are divided up by pauses, it ends in exactly the state that it would have reached straight through, so its outcome and effort are the same (proved.stet).
- `Decoder.run`, `Scheduler.run` and `decode_all` never take more steps than they're given, and only take fewer if every frame has finished. The steps in the reports and in the waiting frames add up to what was spent.
- `decode_all` reports each frame's id exactly once. In a Scheduler, each id stays waiting until `run` or `give_up` reports it. `run` never reports a frame as unfinished, and `unfinished` and `give_up` always do.
- A Decoder's outcome is `unfinished` exactly when its search hasn't reached the end.
- Soft bits are refused exactly when their number isn't the `frame_size` of any telemetry.
- Running a Decoder allocates no memory.

## What's checked on every call
A finished frame's CRC-32 is tested, and it's proved that a Decoder releases the telemetry exactly when that matches. A wrong path can still match by chance, about once in 2^32, and a CRC is no defense against forgery.

## What's only tested
- That the search is Fano's algorithm, by comparing its path and its counts with a textbook version's, and that it recovers faint frames.
- That easy frames go first, by comparing the Scheduler with a plain one. Also that each report has its own frame's outcome, and that it makes no difference how a Scheduler's budget is split up.
- The encoder, the metric and the simulated channel.
- That nothing panics. A few indexes and sums keep their run-time checks.
