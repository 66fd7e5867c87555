// Who wears which coat in one winter. Children and coats are known here by their positions.
import ./auction { Pick, is_sharing }

part proofs/matching

// The heights from `low` to `high`, with both ends included.
pub data Span { low: Int, high: Int }

// A coat that can be worn this winter. `owner` wore it last winter, or was given it if `is_new`.
pub data Offer { fits: Span, owner: Size? = none, is_new: Bool = false }

pub fn Span.covers(self, other: Span) -> Bool { @low <= other.low and other.high <= @high }

// No coat has two wearers, and each fits its wearer at every height that they'll have.
pub spec fn is_fair(children: [Span], coats: [Offer], picks: [Pick]) -> Bool {
  is_sharing(picks, children.size, coats.size) and every child, pick in picks {
    if pick is some(coat) {
      coats[coat].fits.low <= children[child].low and children[child].high <= coats[coat].fits.high
    }
  }
}

spec fn has_own(coats: [Offer], pick: Pick, child: Int) -> Bool {
  pick is some(at) and coats.get(at) is some(coat) and coat.owner is some(owner) and owner == child
}

spec fn has_gift(coats: [Offer], pick: Pick, child: Int) -> Bool {
  has_own(coats, pick, child) and pick is some(at) and coats[at].is_new
}

pub spec fn clothed(picks: [Pick]) -> Int { picks.count(pick => pick is not none) }

pub spec fn kept(coats: [Offer], picks: [Pick]) -> Int {
  range_list(0, picks.size).count(child => has_own(coats, picks[child], child))
}

pub spec fn gifts_kept(coats: [Offer], picks: [Pick]) -> Int {
  range_list(0, picks.size).count(child => has_gift(coats, picks[child], child))
}

// Clothing a child comes first, and then leaving a coat with its owner. A child who owns two coats
// wears the new one.
pub spec fn is_no_better(coats: [Offer], other: [Pick], picks: [Pick]) -> Bool {
  if clothed(other) != clothed(picks) { return clothed(other) < clothed(picks) }
  if kept(coats, other) != kept(coats, picks) { return kept(coats, other) < kept(coats, picks) }
  gifts_kept(coats, other) <= gifts_kept(coats, picks)
}

pub spec fn is_best(children: [Span], coats: [Offer], picks: [Pick]) -> Bool {
  is_fair(children, coats, picks) and every other: List<Pick> {
    if is_fair(children, coats, other) { is_no_better(coats, other, picks) }
  }
}

// Returns each child's coat. `children` has the heights that each passes through in the winter.
pub fn match_coats(children: [Span], coats: [Offer]) -> List<Pick> {
  claim terminates
  claim is_best(children, coats, result)

  // No child goes cold while a coat that would fit them hangs in the attic.
  claim every child, pick in result {
    every at, coat in coats {
      if pick is none and coat.fits.covers(children[child]) { result.has(some(at)) }
    }
  }

  worth = List.filled_by(children.size, child => coats.map(coat => worth_of(children, child, coat)))
  picks = auction.hold(worth, coats.size)
  proof worth_ranks_matchings(children, coats, worth, picks)
  proof leaves_no_coat_idle(children, coats, picks)
  picks
}

// Each aim is worth more than all the children could gain from the lesser ones together, and the
// least is worth more than the auction can miss by.
fn worth_of(children: [Span], child: Size, coat: Offer) -> Int {
  require child < children.size
  claim result == exact_worth(children, child, coat)

  if not coat.fits.covers(children[child]) { return 0 }
  step = Int(children.size) + 1
  if coat.owner != some(child) { return step * step * step }
  step * step * step + step * step + if coat.is_new { step } else { 0 }
}
