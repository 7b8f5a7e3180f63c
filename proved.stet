// This file is only here for its proofs, and the package's users can't import it.

part proofs/several_calls

must not panic

// This covers the whole package, through fano.stet. If it's written there, `stet add` warns users
// of guards that are in fact proved.
must terminate

import ./decoder { Decoder }
import ./fano
import ./job { Report }
import ./pass { Frame, Pass }
import ./receiver { Receiver, with_frames, without_origins }
import ./rota { Rota }
import ./scheduler { Scheduler, progress }
import ./search

// However a frame's steps are divided into turns, its decoder ends up just as if it had been given
// them all at once. So it has the same outcome and the same effort.
pub fn pausing_makes_no_difference(decoder: Decoder, turns: [Size]) -> ProofOnly<Bool> {
  proved require turns.sum() <= Size.largest()
  proved require decoder.effort().steps + turns.sum() <= search.max_steps

  claim result

  var paused = copy decoder, total: Size = 0
  for at, turn in turns {
    invariant total == turns[..at].sum() and paused.effort().steps <= decoder.effort().steps + total
    invariant identical(some(paused.search), decoder.search.after(total))

    proof search.after_in_parts(decoder.search, total, turn)
    paused.run(turn)
    total += turn
  }

  var straight = copy decoder
  straight.run(total)
  proof_only(identical(paused, straight))
}

// Every report is claimed to be true of its frame, and this is what that means to a caller. A
// decoder that's run alone for as many steps agrees with it. If the frame finished, more steps
// change nothing.
pub fn a_true_report_matches_a_lone_decoder(report: Report, start: Decoder, limit: Size) -> Bool {
  proved require start.effort().steps == 0 and report.is_true_of(start)
  proved require limit == report.effort.steps
    or (limit > report.effort.steps and report.outcome is not :unfinished)

  claim result

  var alone = copy start
  alone.run(limit)
  proof search.stays_finished(start.search, report.effort.steps, limit)
  alone.outcome() == report.outcome and alone.effort() == report.effort
}

// However a budget is split among calls of `run`, the reports and their order are the same as if it
// had been given at once. So is what's left waiting, and the plan that later calls will follow.
pub fn splitting_a_budget_makes_no_difference(
  queue: Scheduler,
  budgets: [Size],
) -> ProofOnly<Bool> {
  proved require budgets.sum() <= Size.largest(), queue.spent + budgets.sum() <= search.max_steps

  claim result

  var in_parts = copy queue, reports = List<Report>(), total: Size = 0
  for at, budget in budgets {
    invariant total == budgets[..at].sum() and in_parts.spent <= queue.spent + total
    invariant identical(in_parts.plan, queue.plan.after(total))
      and identical(in_parts.starts, queue.starts)
    invariant in_parts.plan.finished == queue.plan.finished + progress(reports)
    invariant every report in reports { report.is_true(queue.starts) }

    proof rota.budgets_add_up(queue.plan, total, budget)
    reports.append(in_parts.run(budget))
    total += budget
  }

  var at_once = copy queue
  expected = at_once.run(total)
  (left, expected_left) = (in_parts.unfinished(), at_once.unfinished())
  proof true_reports_are_unique(reports, expected, queue.starts)
  proof true_reports_are_unique(left, expected_left, queue.starts)
  proof_only(
    reports == expected
      and left == expected_left
      and in_parts.spent == at_once.spent
      and identical(in_parts.plan, at_once.plan)
      and identical(in_parts.starts, at_once.starts)
  )
}

// If every waiting frame is urgent, a budget is shared just as if none were. The same frames finish
// in the same order, and the rest have had the same steps.
pub proof fn shared_urgency_makes_no_difference(plan: Rota, budget: Int) {
  require plan.is_all_urgent()

  claim identical(plan.after(budget).without_urgency(), plan.without_urgency().after(budget))

  rota.steps_ignore_shared_urgency(plan, budget)
}

// However a stream is cut into pieces, a receiver queues the same frames with the same ids, and has
// the same pass and the same plan for later calls to follow.
pub fn cutting_a_stream_makes_no_difference(
  station: Receiver,
  soft: [i8],
  piece_sizes: [Size],
) -> ProofOnly<Bool> {
  proved require piece_sizes.sum() == soft.size, soft.size <= station.room()

  claim result

  spec heard = station.finder.pass
  spec before = heard.soft.size
  var in_pieces = copy station, fed: Size = 0
  for at, size in piece_sizes {
    invariant fed == piece_sizes[..at].sum() and fed <= soft.size
    invariant in_pieces.room() == station.room() - fed
    invariant identical(in_pieces.finder.pass, heard.followed_by(soft[..fed]))
    invariant in_pieces.spacing == station.spacing
      and in_pieces.queue.steps_per_bit == station.queue.steps_per_bit
    invariant in_pieces.has_queued_since(
      station,
      in_pieces.finder.pass.ending_between(before, before + fed),
    )

    spec earlier = in_pieces
    in_pieces.feed(soft[fed..fed + size])
    spec later = in_pieces.finder.pass
    proof pass.the_past_is_settled(earlier.finder.pass, soft[fed..fed + size], before, before + fed)
    proof pass.stretches_add_up(later, before, before + fed, before + fed + size)
    proof queueings_add_up(
      station,
      earlier,
      in_pieces,
      later.ending_between(before, before + fed),
      later.ending_between(before + fed, before + fed + size),
    )
    fed += size
  }

  var whole = copy station
  whole.feed(soft)
  prove identical(in_pieces.frames, whole.frames)
  prove identical(in_pieces.queue.starts, whole.queue.starts)
  proof_only(
    identical(in_pieces.frames, whole.frames)
      and identical(in_pieces.finder.pass, whole.finder.pass)
      and identical(in_pieces.queue.plan, whole.queue.plan)
      and identical(in_pieces.queue.starts, whole.queue.starts)
  )
}

// Between them, `feed` and `end_pass` give one frame for each match in a pass, and no others. So
// no match hides another, however they overlap.
pub proof fn each_match_gives_one_frame(heard: Pass, kind_number: Int, start: Int) {
  spec queued = heard.ending_between(0, heard.soft.size) + heard.cut_short()
  spec is_match = 0 <= kind_number < heard.kinds.size
    and 0 <= start <= heard.soft.size - heard.kinds[kind_number].signs.size
    and heard.kinds[kind_number].is_matched_by(
      heard.soft[start..start + heard.kinds[kind_number].signs.size]
    )

  claim queued.count(
    each => each.kind_number == kind_number and each.position == heard.offset + start
  ) == Int(is_match)

  pass.stretches_add_up(heard, 0, heard.soft.size, heard.horizon())
  pass.a_stretch_is_in_order(heard, 0, heard.horizon())
  pass.a_frame_knows_its_place(heard, kind_number, start)
  prove is_match == (heard.frame_at(kind_number, start) is not none)
  if heard.frame_at(kind_number, start) is some(found) {
    pass.every_frame_ends_by_the_horizon(heard, found)
    pass.a_stretch_has_every_frame(heard, 0, heard.horizon(), found)
  }
}
