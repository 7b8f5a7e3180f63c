// This file is only here for its proofs, and the package's users can't import it.

must not panic

// This covers the whole package, through fano.stet. If it's written there, `stet add` warns users
// of guards that are in fact proved.
must terminate

import ./decoder { Decoder }
import ./fano
import ./scheduler { Report }
import ./search

// However a frame's steps are divided into turns, its decoder ends up just as if it had been given
// them all at once. So it has the same outcome and the same effort.
pub fn pausing_makes_no_difference(decoder: Decoder, turns: [Size]) -> ProofOnly<Bool> {
  proved require turns.sum() <= Size.largest()
  proved require decoder.effort().steps + turns.sum() <= search.max_steps

  claim result

  var paused = copy decoder, total: Size = 0
  for at, turn in turns {
    invariant total == turns[..at].sum() and paused.effort().steps <= decoder.effort().steps + total
    invariant identical(some(paused.search), decoder.search.after(total))

    proof search.after_in_parts(decoder.search, total, turn)
    paused.run(turn)
    total += turn
  }

  var straight = copy decoder
  straight.run(total)
  proof_only(identical(paused, straight))
}

// Every report is claimed to be true of its frame, and this is what that means to a caller. A
// decoder that's run alone for as many steps agrees with it. If the frame finished, more steps
// change nothing.
pub fn a_true_report_matches_a_lone_decoder(report: Report, start: Decoder, limit: Size) -> Bool {
  proved require start.effort().steps == 0 and report.is_true_of(start)
  proved require limit == report.effort.steps
    or (limit > report.effort.steps and report.outcome is not :unfinished)

  claim result

  var alone = copy start
  alone.run(limit)
  proof search.stays_finished(start.search, report.effort.steps, limit)
  prove identical(some(alone.search), start.search.after(report.effort.steps))
  prove report.outcome.is_right_for(alone.search)
  alone.outcome() == report.outcome and alone.effort() == report.effort
}
