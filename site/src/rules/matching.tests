test "a coat stays with its owner" {
  expect match_coats([[:fits], [:owns_old]], [100]) == [none, some(0)]
}

test "every owner moves up a coat if that clothes one more child" {
  bonds: List<List<Bond>> = [
    [:fits, :unfit, :unfit],
    [:owns_old, :fits, :unfit],
    [:unfit, :owns_new, :fits],
  ]
  expect match_coats(bonds, [100; 3]) == [some(0), some(1), some(2)]
}

test "a child who's given a new coat hands on the old one" {
  expect match_coats([[:fits, :fits], [:owns_old, :owns_new]], [100; 2]) == [some(0), some(1)]
  expect match_coats([[:fits, :fits], [:owns_new, :owns_old]], [100; 2]) == [some(1), some(0)]
}

// Tries every way to dress the children, and returns the best count of children clothed and of
// coats kept.
fn best_by_trying(bonds: [List<Bond>], taken: Set<Size>) -> (Int, Int) {
  row = bonds.first() else return (0, 0)
  var best = best_by_trying(bonds[1..], taken)
  for coat, bond in row {
    if taken.has(coat) or bond == :unfit { continue }
    var now_taken = copy taken
    now_taken.add(coat)
    rest = best_by_trying(bonds[1..], now_taken)
    counts = (rest.0 + 1, rest.1 + Int(bond != :fits))
    if counts > best { best = counts }
  }

  best
}

// A none is one more way to draw a coat that doesn't fit, so that the children have to compete.
test "no way of dressing them does better" (drawn: [[Bond?; 4]; 5], highs: [Int; 4]) {
  bonds = drawn.map(row => row.map(bond => bond else :unfit))
  var worn = Set<Size>(), kept_count = 0
  for child, pick in match_coats(bonds, highs) {
    coat = pick else continue
    expect not worn.has(coat) and bonds[child][coat] != :unfit
    worn.add(coat)
    if bonds[child][coat] != :fits { kept_count += 1 }
  }

  expect (Int(worn.size), kept_count) == best_by_trying(bonds, Set())
}
