// Why the sharing that's worth the most is the best matching. A matching's worth is a number in
// base `step`, whose digits are the children clothed, the coats kept and the gifts kept.
part of matching

spec fn exact_worth(children: [Span], child: Int, coat: Offer) -> Int {
  require 0 <= child < children.size

  if not coat.fits.covers(children[child]) { return 0 }
  is_own = coat.owner is some(owner) and owner == child
  score(children.size + 1, 1, Int(is_own), Int(is_own and coat.is_new))
}

spec fn score(step: Int, clothed_count: Int, kept_count: Int, gift_count: Int) -> Int {
  step * step * step * clothed_count + step * step * kept_count + step * gift_count
}

spec fn is_worth_table(children: [Span], coats: [Offer], worth: [List<Int>]) -> Bool {
  worth.size == children.size and every child, row in worth {
    row.size == coats.size
      and every at in 0..coats.size { row[at] == exact_worth(children, child, coats[at]) }
  }
}

proof fn worth_is_score(children: [Span], coats: [Offer], worth: [List<Int>], picks: [Pick]) {
  require is_worth_table(children, coats, worth), is_fair(children, coats, picks)
  claim auction.total_worth(worth, picks)
    == score(children.size + 1, clothed(picks), kept(coats, picks), gifts_kept(coats, picks))

  prove every n in 0..=picks.size {
    auction.total_worth(worth[..n], picks[..n]) == score(
      children.size + 1,
      clothed(picks[..n]),
      kept(coats, picks[..n]),
      gifts_kept(coats, picks[..n]),
    )
  }
}

proof fn worth_ranks_matchings(
  children: [Span],
  coats: [Offer],
  worth: [List<Int>],
  picks: [Pick],
) {
  require is_worth_table(children, coats, worth), is_fair(children, coats, picks)
  require every other: List<Pick> {
    if is_sharing(other, worth.size, coats.size) {
      auction.total_worth(worth, other) <= auction.total_worth(worth, picks) + worth.size
    }
  }

  claim is_best(children, coats, picks)

  worth_is_score(children, coats, worth, picks)
  prove every other: List<Pick> {
    if is_fair(children, coats, other) { is_no_better(coats, other, picks) }
  } by {
    worth_is_score(children, coats, worth, other)
  }
}

proof fn leaves_no_coat_idle(children: [Span], coats: [Offer], picks: [Pick]) {
  require is_best(children, coats, picks)
  claim every child, pick in picks {
    every at, coat in coats {
      if pick is none and coat.fits.covers(children[child]) { picks.has(some(at)) }
    }
  }

  prove every child, pick in picks {
    every at, coat in coats {
      if pick is none and coat.fits.covers(children[child]) and not picks.has(some(at)) {
        is_fair(children, coats, picks.with_item_at(child, some(at)))
          and clothed(picks.with_item_at(child, some(at))) > clothed(picks)
      }
    }
  }
}
