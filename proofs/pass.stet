// What follows from the rules for a pass's frames. None of it is part of what a Receiver promises.

part of pass

internal spec fn Pass.end_of(self, found: Frame) -> Int {
  found.position - @offset + @beacon_size(found.kind_number)
}

// Whether this frame is one that the pass holds.
internal spec fn Pass.holds(self, found: Frame) -> Bool {
  identical(@frame_at(found.kind_number, found.position - @offset), some(found))
}

internal spec fn Pass.goes_before(self, a: Frame, b: Frame) -> Bool {
  @end_of(a) < @end_of(b) or (@end_of(a) == @end_of(b) and a.kind_number < b.kind_number)
}

internal proof fn a_frame_knows_its_place(pass: Pass, kind_number: Int, start: Int) {
  claim if pass.frame_at(kind_number, start) is some(found) {
    found.kind_number == kind_number and found.position == pass.offset + start
  }
}

proof fn an_end_is_settled(pass: Pass, more: [i8], end: Int, count: Int) {
  require end <= pass.soft.size

  claim identical(pass.followed_by(more).ending_at(end, count), pass.ending_at(end, count))

  if count > 0 { an_end_is_settled(pass, more, end, count - 1) }
}

// What's heard later makes no difference to the frames that have ended.
internal proof fn the_past_is_settled(pass: Pass, more: [i8], from: Int, to: Int) {
  require to <= pass.soft.size

  claim identical(pass.followed_by(more).ending_between(from, to), pass.ending_between(from, to))
  decreases max(to - from, 0)

  if to > from {
    the_past_is_settled(pass, more, from, to - 1)
    an_end_is_settled(pass, more, to, pass.kinds.size)
  }
}

internal proof fn stretches_add_up(pass: Pass, from: Int, middle: Int, to: Int) {
  require from <= middle <= to

  claim identical(
    pass.ending_between(from, middle) + pass.ending_between(middle, to),
    pass.ending_between(from, to),
  )
  decreases to - middle

  if to > middle { stretches_add_up(pass, from, middle, to - 1) }
}

proof fn an_end_lists_its_frames(pass: Pass, end: Int, count: Int) {
  require 0 <= count <= pass.kinds.size

  spec listed = pass.ending_at(end, count)

  claim every found in listed {
    pass.holds(found) and pass.end_of(found) == end and found.kind_number < count
  }

  claim every j in 0..listed.size {
    every i in 0..j { listed[i].kind_number < listed[j].kind_number }
  }

  claim every kind_number in 0..count {
    if pass.frame_at(kind_number, end - pass.beacon_size(kind_number)) is some(found) {
      any each in listed { identical(each, found) }
    }
  }

  if count > 0 { an_end_lists_its_frames(pass, end, count - 1) }
}

internal proof fn a_stretch_is_in_order(pass: Pass, from: Int, to: Int) {
  spec listed = pass.ending_between(from, to)

  claim every found in listed { pass.holds(found) and from < pass.end_of(found) <= to }
  claim listed.strictly_sorted((a, b) => pass.goes_before(a, b))

  decreases max(to - from, 0)

  if to > from {
    a_stretch_is_in_order(pass, from, to - 1)
    an_end_lists_its_frames(pass, to, pass.kinds.size)
  }
}

internal proof fn a_stretch_has_every_frame(pass: Pass, from: Int, to: Int, found: Frame) {
  require pass.holds(found), from < pass.end_of(found) <= to

  claim any each in pass.ending_between(from, to) { identical(each, found) }
  decreases to - from

  if pass.end_of(found) < to {
    a_stretch_has_every_frame(pass, from, to - 1, found)
  } else {
    an_end_lists_its_frames(pass, to, pass.kinds.size)
  }
}

internal proof fn every_frame_ends_by_the_horizon(pass: Pass, found: Frame) {
  require pass.holds(found)

  claim 0 < pass.end_of(found) <= pass.horizon()

  sizes = range_list(0, pass.kinds.size).map(kind_number => pass.beacon_size(kind_number))
  prove sizes[found.kind_number] <= sizes.sum()
}
