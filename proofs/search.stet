// Why a path's score can't overflow, and how a search's steps add up.

part of search

proof fn score_is_bounded(path: [Node]) {
  claim lowest_gain * path.size <= score(path) <= highest_gain * path.size
}

internal proof fn after_in_parts(search: Search, first: Int, second: Int) {
  require first >= 0, second >= 0

  claim if search.after(first) is some(paused) {
    identical(search.after(first + second), paused.after(second))
  }

  if second > 0 { after_in_parts(search, first, second - 1) }
}

// A search that took all of its steps hadn't finished before the last.
internal proof fn was_unfinished(search: Search, steps: Int) {
  claim if search.after(steps) is some(later) {
    later.effort.steps <= search.effort.steps + max(steps, 0)
  }

  claim if steps > 0
      and search.after(steps) is some(later)
      and later.effort.steps == search.effort.steps + steps {
    not search.has_finished_after(steps - 1)
  }

  if steps > 0 { was_unfinished(search, steps - 1) }
}

internal proof fn stays_finished(search: Search, first: Int, later: Int) {
  require 0 <= first <= later

  claim if search.after(first) is some(ended) and ended.is_finished() {
    identical(search.after(later), some(ended))
  }

  if later > first { stays_finished(search, first, later - 1) }
}
