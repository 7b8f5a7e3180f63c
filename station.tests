// A plain version of a Receiver, written from the rules in README.md. It keeps the whole pass, and
// notes each sync word as soon as it's heard. Keep it independent of kind.stet, finder.stet,
// readying.stet and receiver.stet.

import random
import ./channel { Channel }
import ./code { Code, layland_lushbaugh }
import ./decoder { Decoder }
import ./frame
import ./job { Report }
import ./kind { Kind }
import ./metric { Metric }
import ./receiver { Receiver, ReceiverReport }
import ./scheduler { Scheduler }
import ./test/support/beacons { bits_of }

data PlainKind { word: List<u8>, telemetry_size: Size, percent: Int, is_urgent: Bool }

// `start` and `end` count the soft bits of this pass.
data Match { kind_number: Size, start: Size, end: Size, is_upside_down: Bool }

data Queued { found: Match, position: Size, level: F64, is_cut_short: Bool, decoder: Decoder }

data Station {
  code: Code,
  kinds: List<PlainKind>,
  spacing: u8,
  queue: Scheduler,
  earlier_bits: Size = 0,
  pass: List<i8> = [],
  matches: List<Match> = [],
  queued: List<Queued> = [],
}

fn Station.hear(edit self, bit: i8) {
  @pass.push(bit)
  for kind_number, kind in @kinds {
    word = bits_of(kind.word)
    start = @pass.size - word.size
    if start < 0 { continue }
    signed = List.filled_by(word.size, at => Int(@pass[start + at]) * (2 * Int(word[at]) - 1))
    (s, q) = (signed.sum(), signed.sum(each => each.pow(2)))
    if q != 0 and 10_000 * s.pow(2) >= kind.percent.pow(2) * word.size * q {
      end = @pass.size + frame.encode(@code, List.filled(kind.telemetry_size, u8(0))).size
      @matches.push(Match { kind_number, start, end, is_upside_down: s < 0 })
    }
  }

  @queue_those_ending(@pass.size)
}

fn Station.end_pass(edit self) {
  var end = @pass.size
  while not @matches.is_empty() {
    end += 1
    @queue_those_ending(end)
  }

  @earlier_bits += @pass.size
  @pass = []
}

fn Station.queue_those_ending(edit self, end: Size) {
  for found in @matches.filter(found => found.end == end).sorted_by(found => found.kind_number) {
    heard = List.filled_by(end - found.start, at => Int(@pass.get(found.start + at) else 0))
    nonzero = heard.filter(bit => bit != 0)
    level = nonzero.sum(bit => F64(bit).abs()) / F64(nonzero.size)
    soft = heard[8 * @kinds[found.kind_number].word.size..].map(bit => {
      decoded = match bit {
        127 => 126
        -127 | -128 => -126
        else => bit
      }

      i8(if found.is_upside_down { -decoded } else { decoded })
    })

    groups = nonzero.chunks(64).filter(group => group.size == 64)
    limits = groups.map(group => 2.0 * group.sum(bit => F64(bit).abs()) / 64.0)
    amplitude = min(level, limits.min() else level)
    metric = Metric.new(Channel.new(amplitude, 0.8 * amplitude), @spacing)
    _ = @queue.add_with_urgency(@code, metric, soft, @kinds[found.kind_number].is_urgent)
    @queued.push(Queued {
      found,
      position: @earlier_bits + found.start,
      level,
      is_cut_short: end > @pass.size,
      decoder: Decoder.new(@code, metric, soft),
    })
  }

  @matches.retain(found => found.end != end)
}

// The scheduler only says how many steps a frame has had. The rest comes from a Decoder by itself.
fn Station.completed(self, reports: [Report]) -> List<ReceiverReport> {
  reports.map(report => {
    queued = @queued[report.id]
    var alone = copy queued.decoder
    alone.run(report.effort.steps)
    ReceiverReport {
      id: report.id,
      outcome: alone.outcome(),
      effort: alone.effort(),
      kind: queued.found.kind_number,
      position: queued.position,
      level: queued.level,
      is_upside_down: queued.found.is_upside_down,
      is_cut_short: queued.is_cut_short,
    }
  })
}

// Short words and low percents give false matches, and a word that's shared gives ties.
fn random_kind(edit rng: random.Rng) -> PlainKind {
  PlainKind {
    word: if rng.below(2) == 0 { [0x1a, 0xcf] } else { rng.bytes([2, 3, 8, 32][rng.below(4)]) },
    telemetry_size: rng.between(1, 4),
    percent: [40, 60, 75, 100][rng.below(4)],
    is_urgent: rng.below(3) == 0,
  }
}

// A beacon of any level and strength. It may fade for a while, be upside down, or lack its end.
fn Station.random_beacon(self, edit rng: random.Rng) -> List<i8> {
  kind = @kinds[rng.below(@kinds.size)]
  bits = bits_of(kind.word) + frame.encode(@code, rng.bytes(kind.telemetry_size))
  amplitude = [1.0, 5.0, 32.0, 200.0][rng.below(4)]
  var soft = Channel.new(amplitude, amplitude * (0.001 + rng.float())).transmit(bits, edit rng)
  if rng.below(2) == 0 {
    (start, size, loss) = (rng.below(soft.size), rng.below(200), i8(rng.between(2, 12)))
    for at in start..min(start + size, soft.size) { soft[at] /= loss }
  }

  if rng.below(2) == 0 { soft = soft.map(bit => ~bit) }
  if rng.below(3) == 0 { soft.truncate(rng.below(soft.size)) }
  soft
}

type Action = beacon | noise(u8) | steady(i8, u8) | end_pass | run(u8) | give_up(u8)
type Actions = List<Action> where it.size <= 12

// The receiver gets the soft bits in pieces of any size, and some are empty.
fn feed_both(edit receiver: Receiver, edit station: Station, soft: [i8], edit rng: random.Rng) {
  largest = [1, 20, 1000][rng.below(3)]
  var at = 0
  while at < soft.size {
    piece = soft[at..].first_items(rng.below(largest + 1))
    receiver.feed(piece)
    for bit in piece { station.hear(bit) }
    expect receiver.next_id() == station.queued.size
    at += piece.size
  }
}

test "a receiver agrees with a plain station" (seed: u32, actions: Actions) {
  var rng = random.new(seed)
  short_code = Code.of(0b1111001, 0b1011011) else panic("the generators are odd")
  code = [layland_lushbaugh, short_code][rng.below(2)]
  kinds = List.filled_by(rng.between(1, 3), _ => random_kind(edit rng))
  (spacing, steps_per_bit) = (u8(rng.between(1, 6)), u16(rng.between(1, 4)))
  var station = Station { code, kinds, spacing, queue: Scheduler.new(steps_per_bit) }
  var receiver = Receiver.new(
    code,
    kinds.map(kind => Kind.new(kind.word, kind.telemetry_size, kind.percent, kind.is_urgent)),
    spacing,
    steps_per_bit,
  )

  for action in [Action.beacon] + actions + [:end_pass, :run(255), :give_up(0)] {
    match action {
      :beacon => feed_both(edit receiver, edit station, station.random_beacon(edit rng), edit rng)
      :noise(size) => {
        feed_both(edit receiver, edit station, rng.bytes(size).map(b => i8.wrap(b)), edit rng)
      }
      :steady(bit, size) => feed_both(edit receiver, edit station, List.filled(size, bit), edit rng)
      :end_pass => {
        receiver.end_pass()
        station.end_pass()
      }
      :run(n) => {
        reports = station.queue.run(10 * Int(n))
        expect receiver.run(10 * Int(n)) == station.completed(reports)
      }
      :give_up(n) => {
        reports = station.queue.give_up(n)
        expect receiver.give_up(n) == station.completed(reports)
      }
    }

    expect receiver.unfinished() == station.completed(station.queue.unfinished())
    expect receiver.spent() == station.queue.spent and receiver.is_idle() == station.queue.is_idle()
  }
}
