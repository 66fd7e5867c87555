// One winter's matching of a family's coats to its children, who are known here by their positions.
import ./auction { Pick, is_sharing }
import ./child { Child, have_distinct_ids }
import ./coat { Coat }
import ./growth { reading_on }
import ./matching { Bond, clothed }
import ./season { Year, first_day, first_winter, last_day, last_winter }
import ./standing { Owner, Standing }

part proofs/winter

// The least and the greatest height that a child has in a winter.
pub data Span { low: Int, high: Int }

// `needs` and `picks` have an item for each child. A need is none if they're unborn or grown up.
pub data Winter { year: Year, needs: List<Span?>, picks: List<Pick> }

pub fn Span.is_within(self, coat: Coat) -> Bool { coat.low <= @low and @high <= coat.high }

// The child's height is in this range on every day of the winter that they're alive for.
spec fn stays_within(child: Child, year: Year, low: Int, high: Int) -> Bool {
  every day in first_day(year)..=last_day(year) {
    day < child.birth_day() or low <= reading_on(child, day).height() <= high
  }
}

pub spec fn can_wear(child: Child, coat: Coat, year: Year) -> Bool {
  opaque

  coat.first_winter <= year
    and not coat.is_gone(year)
    and child.birth_day() <= last_day(year)
    and year <= last_winter(child)
    and stays_within(child, year, coat.low, coat.high)
}

// No coat has two wearers, and each fits its wearer all winter long.
pub spec fn is_wearable(children: [Child], coats: [Coat], year: Year, picks: [Pick]) -> Bool {
  is_sharing(picks, children.size, coats.size) and every at, pick in picks {
    if pick is some(coat) { can_wear(children[at], coats[coat], year) }
  }
}

pub spec fn clothes_the_most(children: [Child], coats: [Coat], year: Year, picks: [Pick]) -> Bool {
  opaque

  is_wearable(children, coats, year, picks) and every other: List<Pick> {
    if is_wearable(children, coats, year, other) { clothed(other) <= clothed(picks) }
  }
}

pub spec fn is_unworn(earlier: [Winter], coat: Int, since: Int) -> Bool {
  every winter in earlier {
    every pick in winter.picks { winter.year < since or pick != some(coat) }
  }
}

spec fn wore_last(earlier: [Winter], child: Int, coat: Int) -> Bool {
  earlier.last() is some(last) and last.picks.get(child) is some(some(worn)) and worn == coat
}

// A coat belongs to whoever was last said to have it until somebody wears it, however long that
// takes, and whoever wore it before.
spec fn true_bond(child: Child, coat: Coat, year: Year, is_waiting: Bool, wore_it: Bool) -> Bond {
  if not can_wear(child, coat, year) { return :unfit }
  if not is_waiting {
    return if wore_it { :owns_old } else { :fits }
  }

  note = coat.latest_note(year)
    else return if coat.first_owner == child.id { :owns_new } else { :fits }
  is_named = note.whereabouts is :with_cousin(id) and id == child.id
  if not is_named { :fits } else if note.is_old { :owns_old } else { :owns_new }
}

// Nobody has worn the coat since its latest note, or since it came if it has none.
spec fn waits(earlier: [Winter], at: Int, coat: Coat, year: Int) -> Bool {
  is_unworn(earlier, at, coat.latest_note(year)?.winter else coat.first_winter)
}

// `earlier` has the winters up to the one before.
pub spec fn favors_owners(
  children: [Child],
  coats: [Coat],
  earlier: [Winter],
  winter: Winter,
) -> Bool {
  opaque

  any bonds: List<List<Bond>> {
    are_true_bonds(children, coats, earlier, winter.year, bonds)
      and matching.is_best(bonds, coats.size, winter.picks)
  }
}

// Among the best sharings, the children choose in the order that they're listed.
pub spec fn breaks_ties_in_turn(
  children: [Child],
  coats: [Coat],
  earlier: [Winter],
  winter: Winter,
) -> Bool {
  opaque

  any bonds: List<List<Bond>> {
    are_true_bonds(children, coats, earlier, winter.year, bonds)
      and matching.is_chosen_in_turn(bonds, coats.map(coat => Int(coat.high)), winter.picks)
  }
}

spec fn are_true_bonds(
  children: [Child],
  coats: [Coat],
  earlier: [Winter],
  year: Year,
  bonds: [List<Bond>],
) -> Bool {
  bonds.size == children.size and every child, row in bonds {
    row.size == coats.size
      and every coat, bond in row { bond == bond_in(children, coats, earlier, year, child, coat) }
  }
}

pub spec fn bond_in(
  children: [Child],
  coats: [Coat],
  earlier: [Winter],
  year: Year,
  child: Int,
  coat: Int,
) -> Bond {
  require 0 <= child < children.size and 0 <= coat < coats.size

  is_waiting = waits(earlier, coat, coats[coat], year)
  true_bond(children[child], coats[coat], year, is_waiting, wore_last(earlier, child, coat))
}

pub spec fn has_true_needs(children: [Child], winter: Winter) -> Bool {
  winter.needs.size == children.size
    and every at, need in winter.needs { is_need(children[at], winter.year, need) }
}

// Nobody could wear any of the coats in this winter.
pub spec fn is_idle(children: [Child], coats: [Coat], year: Year) -> Bool {
  opaque

  every child in children {
    every coat in coats { not can_wear(child, coat, year) }
  }
}

// No child goes cold while a coat that they could wear hangs in the attic.
pub spec fn wastes_no_coat(children: [Child], coats: [Coat], winter: Winter) -> Bool {
  opaque

  winter.picks.size == children.size and every child, pick in winter.picks {
    every at, coat in coats {
      if pick is none and can_wear(children[child], coat, winter.year) {
        winter.picks.has(some(at))
      }
    }
  }
}

pub fn Winter.new(children: [Child], coats: [Coat], year: Year, earlier: [Winter]) -> Winter {
  proved require have_distinct_ids(children)
  proved require every winter in earlier { is_sharing(winter.picks, children.size, coats.size) }
  claim result.year == year
  claim clothes_the_most(children, coats, year, result.picks)
  claim favors_owners(children, coats, earlier, result)
  claim breaks_ties_in_turn(children, coats, earlier, result)
  claim has_true_needs(children, result)
  claim wastes_no_coat(children, coats, result)

  needs = children.map(child => need_of(child, year))
  owners = List.filled_by(coats.size, at => Standing(children, earlier, coats[at], at, year).owner)
  bonds = List.filled_by(children.size, child => List.filled_by(coats.size, coat => {
    bond_of(children[child], needs[child], coats[coat], owners[coat], year)
  }))

  highs = coats.map(coat => Int(coat.high))
  winter = Winter { year, needs, picks: matching.match_coats(bonds, highs) }
  proof best_match_keeps_the_rules(children, coats, earlier, bonds, winter)
  winter
}

spec fn reaches(child: Child, year: Year, height: Int) -> Bool {
  any day in first_day(year)..=last_day(year) {
    day >= child.birth_day() and reading_on(child, day).height() == height
  }
}

// The span has every height that the child has in the winter, and they reach both of its ends.
pub spec fn is_need(child: Child, year: Year, need: Span?) -> Bool {
  opaque

  is_growing = child.birth_day() <= last_day(year) and year <= last_winter(child)
  span = need else return not is_growing
  is_growing
    and stays_within(child, year, span.low, span.high)
    and reaches(child, year, span.low)
    and reaches(child, year, span.high)
}

// Every day is tried, since a child's marks needn't go up.
fn need_of(child: Child, year: Year) -> Span? {
  claim is_need(child, year, result)

  if child.birth_day() > last_day(year) or year > last_winter(child) { return none }
  start = max(first_day(year), child.birth_day())
  heights =
    List.filled_by(last_day(year) + 1 - start, days => reading_on(child, start + days).height())
  Span { low: try heights.min(), high: try heights.max() }
}

fn bond_of(child: Child, need: Span?, coat: Coat, owner: Owner?, year: Year) -> Bond {
  span = need else return :unfit
  if not (span.is_within(coat) and coat.is_at_hand(year)) { return :unfit }
  known = owner else return :fits
  if known.id != child.id { :fits } else if known.is_old { :owns_old } else { :owns_new }
}
