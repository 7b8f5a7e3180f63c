// Fano's search of a code's tree for the message that was sent.
//
// It keeps one path and a threshold. Each step makes the first of these moves that it can:
//
//   1. Forward, along the best branch that it hasn't tried, if that stays at or above the threshold.
//      On reaching a node for the first time, it raises the threshold as far as it can.
//   2. Back, if the previous node is at or above the threshold.
//   3. Nowhere. It lowers the threshold, and starts again with this node's best branch.
//
// Everything that a step depends on is in the Search, so it can stop after any of them.

part proofs/search

import ./code { Code }
import ./metric { Gain, Metric, highest_gain, lowest_gain }

// The most steps that can be counted. It would take centuries to reach.
internal const max_steps = 1 << 61

// The work that a frame has had. Its retreats and lowerings are among its steps, and the other
// steps went forward.
pub data Effort { steps: Int = 0, retreats: Int = 0, lowerings: Int = 0 }

// One for each bit of the message and the tail. `gains` is fixed, and says what each symbol would
// score here. The other fields are only in use behind the search, where they describe the branch
// that the path took, and the one that's left to try if it comes back.
type Node { gains: [Gain; 4], history: u64 = 0, taken: Gain = 0, spare: Gain? = none }

internal type Search {
  code: Code,
  threshold_step: Int,
  internal readonly message_bits: Size,
  nodes: List<Node>,
  depth: Size = 0,

  // How far the path's score is above the threshold. Neither of those is needed by itself.
  margin: Int = 0,

  // The branch to try next, as the code's history with that branch's bit lowest, and its gain.
  history: u64 = 0,
  next: Gain? = none,

  // The gain of the branch to try after that one.
  spare: Gain? = none,
  internal readonly effort: Effort = Effort {},
} where message_bits <= nodes.size

// `soft` has two soft bits for each bit of the message and of the code's tail.
internal fn Search.new(code: Code, metric: Metric, soft: [i8]) -> Search {
  require soft.size % 2 == 0, soft.size / 2 >= code.tail_size()

  claim result.is_sound()

  var search = Search {
    code,
    threshold_step: metric.threshold_step(),
    message_bits: soft.size / 2 - code.tail_size(),
    nodes: List.filled_by(soft.size / 2, i => Node {
      gains: metric.gains(soft[2 * i], soft[2 * i + 1]),
    }),
  }

  search.rank_branches(0)
  search
}

internal fn Search.is_finished(self) -> Bool { @depth >= @nodes.size }

// Takes `limit` steps, or fewer if it reaches the end. It's a `simd fn` only so that a parity is
// one instruction on processors that have it.
internal simd fn Search.run(edit self, limit: Size) {
  proved require @is_sound(), @effort.steps + limit <= max_steps

  claim @is_sound()
  claim identical(some(self), (old self).after(limit))
  claim identical(some(self), (old self).after(@effort.steps - old @effort.steps))
  claim 0 <= @effort.steps - old @effort.steps <= limit
  claim @is_finished() or @effort.steps == old @effort.steps + limit
  claim if limit > 0 and not (old self).is_finished() { @effort.steps > old @effort.steps }
  claim never allocates

  for taken in 0..limit {
    invariant identical(some(self), (old self).after(taken))

    if @is_finished() {
      proof after_in_parts(old self, taken, limit - taken)
      break
    }

    @step()
  }
}

// Returns the whole bytes of the message, along the path that reached the end.
internal fn Search.message(self) -> List<u8> {
  require @is_finished()

  List.filled_by(@message_bits / 8, i => u8.wrap(@nodes[8 * i + 7].history))
}

inline fn Search.step(edit self) {
  proved require @can_step()

  claim @is_sound() and @effort.steps == old @effort.steps + 1

  proof score_is_bounded(@nodes[..@depth])
  @effort.steps += 1
  if @next is some(gain) and @margin + gain >= 0 {
    @advance(gain)
  } else if @depth > 0 and @margin >= @nodes[@depth - 1].taken {
    @retreat()
  } else {
    @lower_threshold()
  }
}

inline fn Search.advance(edit self, gain: Gain) {
  edit node = @nodes[@depth]
  node.history = @history
  node.taken = gain
  node.spare = @spare

  // With a whole step of margin here, the search has been this way under a higher threshold.
  // Raising it again would send the search around the same loop forever.
  margin = @margin + gain
  raises = (@margin < @threshold_step) & (margin >= @threshold_step)
  @margin = if raises { margin - @threshold_step } else { margin }
  @depth += 1
  @rank_branches(@history <<% 1)
}

inline fn Search.retreat(edit self) {
  @effort.retreats += 1
  @depth -= 1
  node = @nodes[@depth]
  @margin -= node.taken
  @history = node.history ^ 1
  @next = node.spare
  @spare = none
}

inline fn Search.lower_threshold(edit self) {
  @effort.lowerings += 1
  @margin += @threshold_step
  @rank_branches(@history & ~u64(1))
}

// Lines up the current node's branches, best first. `history` is that of the branch for a 0.
inline fn Search.rank_branches(edit self, history: u64) {
  symbol = @code.symbol(history)
  if @depth < @message_bits {
    // The code is linear, so a 1 always flips the same bits of the symbol.
    zero = @nodes[@depth].gains[symbol]
    one = @nodes[@depth].gains[symbol ^ @code.symbol(1)]
    @history = history | u64(Int(one > zero))
    @next = max(zero, one)
    @spare = min(zero, one)
  } else {
    // The tail is known to be zeros.
    @history = history
    @next = if @is_finished() { none } else { @nodes[@depth].gains[symbol] }
    @spare = none
  }
}

// The claims above use these definitions, which are never compiled.

// What every step keeps true, which is why none of them can overflow or leave the tree.
internal spec fn Search.is_sound(self) -> Bool {
  if @depth > @nodes.size { return false }

  // No path scores less than `lowest`. So once the threshold is down there, the search always has a
  // branch to go forward by, and never lowers the threshold again.
  threshold = score(@nodes[..@depth]) - @margin
  lowest = lowest_gain * @nodes.size
  @margin >= 0
    and 0 < @threshold_step <= 1 << 16
    and threshold > lowest - @threshold_step
    and (threshold > lowest or @next is not none or @depth == @nodes.size)
    and @effort.retreats >= 0
    and @effort.lowerings >= 0
    and @effort.retreats + @effort.lowerings <= @effort.steps
}

spec fn score(path: [Node]) -> Int { path.sum(node => Int(node.taken)) }

spec fn Search.can_step(self) -> Bool {
  @is_sound() and @depth < @nodes.size and @effort.steps < max_steps
}

// The search after `limit` single steps, or none if it can't take one of them.
internal spec fn Search.after(self, limit: Int) -> Search? {
  if limit <= 0 { return self }
  before = try @after(limit - 1)
  if before.is_finished() { before } else if before.can_step() { before.stepped() } else { none }
}

internal spec fn Search.has_finished_after(self, steps: Int) -> Bool {
  @after(steps) is some(later) and later.is_finished()
}

spec fn Search.stepped(self) -> Search? {
  require @can_step()

  var next = self
  next.step()
  next
}
