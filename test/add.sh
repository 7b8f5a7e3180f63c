#!/bin/sh
# Adds the package to a new program, as a user would. They mustn't be warned of a panic or an endless
# loop, and a program that rules both out has to be able to use every way of decoding.
set -eu

package=$PWD
work=$(mktemp -d)
trap 'rm -rf "$work"' EXIT
stet new "$work/station" tool empty > /dev/null
cd "$work/station"

stet add "$package" radio/fano > "$work/added" 2>&1 || { cat "$work/added"; exit 1; }
if grep -E 'panic|terminate' "$work/added"; then exit 1; fi

rm -f src/*.tests
cat > src/main.stet << 'END'
must not panic
must terminate

import radio/fano
import random

fn main() {
  code = fano.layland_lushbaugh
  channel = fano.Channel.at_db(2.0)
  metric = fano.Metric.new(channel)
  var rng = random.new(1)
  soft = channel.transmit(fano.encode(code, "hi"), edit rng)
  _ = fano.decode_all(code, metric, [soft], 1000)

  var decoder = fano.Decoder.new(code, metric, soft)
  decoder.run(1000)
  _ = decoder.outcome()

  var scheduler = fano.Scheduler.new()
  _ = scheduler.add(code, metric, soft)
  _ = scheduler.run(1000)
  _ = scheduler.unfinished()
  _ = scheduler.give_up()

  kinds = [fano.Kind.new(fano.usual_sync_word, 2), fano.Kind.new("health", 200, is_urgent: true)]
  var receiver = fano.Receiver.new(code, kinds)
  for piece in soft.chunks(10) {
    if piece.size > receiver.room() or receiver.spent() > fano.max_steps - 1000 { break }
    receiver.feed(piece)
    _ = receiver.run(1000)
  }

  receiver.end_pass()
  _ = receiver.unfinished()
  _ = receiver.give_up()
}
END
stet prove
