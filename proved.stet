// This file is only here for its proofs, and the package's users can't import it.

must not panic

// This covers the whole package, through fano.stet. If it's written there, `stet add` warns users
// of guards that are in fact proved.
must terminate

import ./decoder { Decoder }
import ./fano
import ./rota
import ./scheduler { Report, Scheduler, progress }
import ./search

// However a frame's steps are divided into turns, its decoder ends up just as if it had been given
// them all at once. So it has the same outcome and the same effort.
pub fn pausing_makes_no_difference(decoder: Decoder, turns: [Size]) -> ProofOnly<Bool> {
  proved require turns.sum() <= Size.largest()
  proved require decoder.effort().steps + turns.sum() <= search.max_steps

  claim result

  var paused = copy decoder, total: Size = 0
  for at, turn in turns {
    invariant total == turns[..at].sum() and paused.effort().steps <= decoder.effort().steps + total
    invariant identical(some(paused.search), decoder.search.after(total))

    proof search.after_in_parts(decoder.search, total, turn)
    paused.run(turn)
    total += turn
  }

  var straight = copy decoder
  straight.run(total)
  proof_only(identical(paused, straight))
}

// Every report is claimed to be true of its frame, and this is what that means to a caller. A
// decoder that's run alone for as many steps agrees with it. If the frame finished, more steps
// change nothing.
pub fn a_true_report_matches_a_lone_decoder(report: Report, start: Decoder, limit: Size) -> Bool {
  proved require start.effort().steps == 0 and report.is_true_of(start)
  proved require limit == report.effort.steps
    or (limit > report.effort.steps and report.outcome is not :unfinished)

  claim result

  var alone = copy start
  alone.run(limit)
  proof search.stays_finished(start.search, report.effort.steps, limit)
  alone.outcome() == report.outcome and alone.effort() == report.effort
}

// However a budget is split among calls of `run`, the reports and their order are the same as if it
// had been given at once. So is what's left waiting, and the plan that later calls will follow.
pub fn splitting_a_budget_makes_no_difference(
  queue: Scheduler,
  budgets: [Size],
) -> ProofOnly<Bool> {
  proved require budgets.sum() <= Size.largest(), queue.spent + budgets.sum() <= search.max_steps

  claim result

  var in_parts = copy queue, reports = List<Report>(), total: Size = 0
  for at, budget in budgets {
    invariant total == budgets[..at].sum() and in_parts.spent <= queue.spent + total
    invariant identical(in_parts.plan, queue.plan.after(total))
      and identical(in_parts.starts, queue.starts)
    invariant in_parts.plan.finished == queue.plan.finished + progress(reports)
    invariant every report in reports { report.is_true(queue.starts) }

    proof rota.budgets_add_up(queue.plan, total, budget)
    reports.append(in_parts.run(budget))
    total += budget
  }

  var at_once = copy queue
  expected = at_once.run(total)
  (left, expected_left) = (in_parts.unfinished(), at_once.unfinished())
  proof true_reports_are_unique(reports, expected, queue.starts)
  proof true_reports_are_unique(left, expected_left, queue.starts)
  proof_only(
    reports == expected
      and left == expected_left
      and in_parts.spent == at_once.spent
      and identical(in_parts.plan, at_once.plan)
      and identical(in_parts.starts, at_once.starts)
  )
}

proof fn true_reports_are_unique(a: [Report], b: [Report], starts: [Decoder]) {
  require progress(a) == progress(b)
  require every report in a { report.is_true(starts) }
  require every report in b { report.is_true(starts) }

  claim a == b
}
