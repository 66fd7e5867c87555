fn span(low: Int, high: Int) -> Span { Span { low, high } }

test "a coat has to fit from the start of the winter to its end" {
  coats = [Offer { fits: span(100, 110) }]
  expect match_coats([span(100, 110)], coats) == [some(0)]
  expect match_coats([span(99, 101)], coats) == [none]
  expect match_coats([span(109, 111)], coats) == [none]
}

test "a coat stays with its owner" {
  twins = [span(104, 106), span(104, 106)]
  expect match_coats(twins, [Offer { fits: span(100, 110), owner: 1 }]) == [none, some(0)]
}

test "every owner moves up a coat if that clothes one more child" {
  children = [span(100, 100), span(110, 110), span(120, 120)]
  coats = [
    Offer { fits: span(100, 110), owner: 1 },
    Offer { fits: span(110, 120), owner: 2, is_new: true },
    Offer { fits: span(120, 130) },
  ]

  expect match_coats(children, coats) == [some(0), some(1), some(2)]
}

test "a child who's given a new coat hands on the old one" {
  twins = [span(104, 106), span(104, 106)]
  old_coat = Offer { fits: span(100, 110), owner: 1 }
  new_coat = Offer { ..old_coat, is_new: true }
  expect match_coats(twins, [old_coat, new_coat]) == [some(0), some(1)]
  expect match_coats(twins, [new_coat, old_coat]) == [some(1), some(0)]
}

// With so few heights and owners, children often compete for a coat.
type Few = Size where it <= 4

// Tries every way to dress the children from `child` on, and returns the best count of children
// clothed and of coats kept.
fn best_by_trying(heights: [Few], coats: [Offer], child: Size, taken: Set<Size>) -> (Int, Int) {
  height = heights.get(child) else return (0, 0)
  var best = best_by_trying(heights, coats, child + 1, taken)
  for at, coat in coats {
    if taken.has(at) or height < coat.fits.low or height > coat.fits.high { continue }
    var now_taken = copy taken
    now_taken.add(at)
    rest = best_by_trying(heights, coats, child + 1, now_taken)
    counts = (rest.0 + 1, rest.1 + Int(coat.owner == some(child)))
    if counts > best { best = counts }
  }

  best
}

test "no way of dressing them does better" (heights: [Few; 5], drawn: [(Few, Few, Few?, Bool); 5]) {
  coats =
    drawn.map(((a, b, owner, is_new)) => Offer { fits: span(min(a, b), max(a, b)), owner, is_new })
  picks = match_coats(heights.map(height => span(height, height)), coats)
  var worn = Set<Size>(), kept_count = 0
  for child, pick in picks {
    at = pick else continue
    expect not worn.has(at) and coats[at].fits.low <= heights[child] <= coats[at].fits.high
    worn.add(at)
    if coats[at].owner == some(child) { kept_count += 1 }
  }

  expect (Int(worn.size), kept_count) == best_by_trying(heights, coats, 0, Set())
}
