// The lemmas for proved.stet, whose claims compare several calls.

part of proved

proof fn true_reports_are_unique(a: [Report], b: [Report], starts: [Decoder]) {
  require progress(a) == progress(b)
  require every report in a { report.is_true(starts) }
  require every report in b { report.is_true(starts) }

  claim a == b
}

proof fn queueings_add_up(a: Receiver, b: Receiver, c: Receiver, first: [Frame], second: [Frame]) {
  require b.has_queued_since(a, first), c.has_queued_since(b, second)
  require b.queue.steps_per_bit == c.queue.steps_per_bit

  claim c.has_queued_since(a, first + second)

  (first_starts, second_starts) =
    (b.queue.starts[a.queue.next_id..], c.queue.starts[b.queue.next_id..])
  plans_add_up(a.queue.plan, first_starts, first, second_starts, second, c.queue.steps_per_bit)
}

proof fn plans_add_up(
  plan: Rota,
  first_starts: [Decoder],
  first: [Frame],
  second_starts: [Decoder],
  second: [Frame],
  steps_per_bit: Int,
) {
  require first_starts.size == first.size, second_starts.size == second.size

  claim identical(
    with_frames(plan, first_starts + second_starts, first + second, steps_per_bit),
    with_frames(
      with_frames(plan, first_starts, first, steps_per_bit),
      second_starts,
      second,
      steps_per_bit,
    ),
  )

  last = second.size - 1
  if last >= 0 {
    plans_add_up(plan, first_starts, first, second_starts[..last], second[..last], steps_per_bit)
  }
}
