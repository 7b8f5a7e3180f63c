// Fano's algorithm as a textbook's flowchart has it, for the tests to compare the search with. It
// keeps whole scores and a real threshold, works each symbol out from the path, and can't pause.

pub data Run { path: List<Bool>, steps: Int, retreats: Int, lowerings: Int }

// `gains[depth][symbol]` is what a symbol scores. The last `tail` bits are known to be zeros.
pub data Tree { generators: [u64; 2], gains: List<[i16; 4]>, tail: Int }

pub fn search(tree: Tree, spacing: Int, limit: Int) -> Run {
  var run = Run { path: [], steps: 0, retreats: 0, lowerings: 0 }
  var scores: List<Int> = [0], threshold = 0, tried = 0
  while run.path.size < tree.gains.size and run.steps < limit {
    run.steps += 1
    here = scores[run.path.size]
    if branches(tree, run.path).get(tried) is some((bit, gain)) and here + gain >= threshold {
      is_first_visit = here < threshold + spacing
      while is_first_visit and here + gain >= threshold + spacing { threshold += spacing }
      run.path.push(bit)
      scores.push(here + gain)
      tried = 0
    } else if run.path.size > 0 and scores[run.path.size - 1] >= threshold {
      came_by = run.path.pop() else panic("the path isn't empty")
      _ = scores.pop()
      tried = if branches(tree, run.path)[0].0 == came_by { 1 } else { 2 }
      run.retreats += 1
    } else {
      threshold -= spacing
      tried = 0
      run.lowerings += 1
    }
  }

  run
}

// The bits that could follow a path, with their gains, best first.
fn branches(tree: Tree, path: [Bool]) -> List<(Bool, Int)> {
  zero = (false, gain_of(tree, path, false))
  if path.size >= tree.gains.size - tree.tail { return [zero] }
  one = (true, gain_of(tree, path, true))
  if one.1 > zero.1 { [one, zero] } else { [zero, one] }
}

fn gain_of(tree: Tree, path: [Bool], bit: Bool) -> Int {
  var symbol = 0
  for generator in tree.generators {
    var sum = Int(bit and generator & 1 == 1)
    for delay in 1..=min(path.size, tree.tail) {
      if (generator >> delay) & 1 == 1 and path[path.size - delay] { sum += 1 }
    }

    symbol = 2 * symbol + sum % 2
  }

  tree.gains[path.size][symbol]
}
