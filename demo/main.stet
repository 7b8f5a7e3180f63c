// One pass of a satellite, whose beacon rises out of the noise and sinks back into it. The station
// spends a small budget first, and then a larger one on the frames that are left.

import fano
import random

// Each frame's Eb/N0, in decibels.
const pass = [-3.0, 1.0, 1.5, 2.5, 4.0, 6.0, 4.0, 2.5, 1.5, 1.0, -3.0]

fn telemetry(number: Int) -> Text {
  "frame {number.zero_pad(2)} battery {7400 + 13 * number} mV panel {3 * number - 12} C"
}

fn print_reports(reports: [fano.Report]) {
  for report in reports {
    result = match report.outcome {
      :released(bytes) => bytes.utf8_lossy()
      :bad_checksum => "(bad checksum)"
      :unfinished => "(unfinished)"
    }

    strength = pass[report.id].to_fixed(1).pad_start(6)
    steps = report.effort.steps.with_commas().pad_start(9)
    retreats = report.effort.retreats.with_commas().pad_start(8)
    Console.print("{strength} dB {steps} steps {retreats} back  {result}")
  }
}

fn main() {
  var rng = random.new(1), scheduler = fano.Scheduler.new()
  for number, db in pass {
    channel = fano.Channel.at_db(db)
    soft = channel.transmit(fano.encode(fano.layland_lushbaugh, telemetry(number)), edit rng)
    _ = scheduler.add(fano.layland_lushbaugh, fano.Metric.new(channel), soft)
  }

  for budget in [20_000, 1_000_000] {
    Console.print("With a budget of {budget.with_commas()} steps:")
    print_reports(scheduler.run(budget))
  }

  Console.print("Given up after {scheduler.spent.with_commas()} steps in all:")
  print_reports(scheduler.give_up())
}
