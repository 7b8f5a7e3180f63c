// Why sorting what's left at the end of a pass gives the frames that it cuts short.

part of finder

// Whether these are just the frames that are cut short, among the kinds before
// `next_kind_number` and that kind's frames before `next_start`. Each is there once.
spec fn are_cut_short_before(
  found: [Found],
  heard: Pass,
  next_kind_number: Int,
  next_start: Int,
) -> Bool {
  (every each in found {
    heard.holds(each.as_frame())
      and 0 <= each.origin.kind_number < heard.kinds.size
      and heard.end_of(each.as_frame()) > heard.soft.size
      and is_before(
        each.origin.kind_number,
        each.origin.position - heard.offset,
        next_kind_number,
        next_start,
      )
  })
    and (every j in 0..found.size {
      every i in 0..j {
        is_before(
          found[i].origin.kind_number,
          found[i].origin.position,
          found[j].origin.kind_number,
          found[j].origin.position,
        )
      }
    })
    and every kind_number in 0..heard.kinds.size {
      every at in 0..heard.soft.size {
        if is_before(kind_number, at, next_kind_number, next_start)
            and at + heard.beacon_size(kind_number) > heard.soft.size
            and heard.frame_at(kind_number, at) is not none {
          any each in found {
            each.origin.kind_number == kind_number and each.origin.position == heard.offset + at
          }
        }
      }
    }
}

spec fn is_before(kind_number: Int, start: Int, other_number: Int, other_start: Int) -> Bool {
  kind_number < other_number or (kind_number == other_number and start < other_start)
}

proof fn sorting_gives_the_cut_short(unsorted: [Found], found: [Found], heard: Pass) {
  require are_cut_short_before(unsorted, heard, heard.kinds.size, 0),
    is_permutation(found, unsorted)
  require every j in 0..found.size {
    every i in 0..j {
      not heard.goes_before(found[j].as_frame(), found[i].as_frame())
    }
  }

  claim identical(as_frames(found), heard.cut_short())

  (from, to) = (heard.soft.size, heard.horizon())
  pass.a_stretch_is_in_order(heard, from, to)
  prove every j in 0..found.size {
    every i in 0..j {
      found[i].origin.kind_number != found[j].origin.kind_number
        or found[i].origin.position != found[j].origin.position
    }
  }

  prove every each in found {
    any listed in heard.cut_short() { identical(listed, each.as_frame()) }
  } by {
    pass.every_frame_ends_by_the_horizon(heard, each.as_frame())
    pass.a_stretch_has_every_frame(heard, from, to, each.as_frame())
  }

  prove every listed in heard.cut_short() {
    any each in found { identical(listed, each.as_frame()) }
  } by {
    prove any each in unsorted {
      each.origin.kind_number == listed.kind_number and each.origin.position == listed.position
    }
  }

  same_members_sorted(as_frames(found), heard.cut_short(), (a, b) => heard.goes_before(a, b))
}
