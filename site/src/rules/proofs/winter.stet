// A matching's rules are about bonds. They carry over to real children and coats if the bonds are
// the true ones.
part of winter

proof fn fair_is_wearable(
  children: [Child],
  coats: [Coat],
  earlier: [Winter],
  year: Year,
  bonds: [List<Bond>],
  picks: [Pick],
) {
  require are_true_bonds(children, coats, earlier, year, bonds)
  claim matching.is_fair(bonds, coats.size, picks) == is_wearable(children, coats, year, picks)
}

proof fn best_match_keeps_the_rules(
  children: [Child],
  coats: [Coat],
  earlier: [Winter],
  bonds: List<List<Bond>>,
  winter: Winter,
) {
  require are_true_bonds(children, coats, earlier, winter.year, bonds)
  require matching.is_chosen_in_turn(bonds, coats.map(coat => Int(coat.high)), winter.picks)
  claim clothes_the_most(children, coats, winter.year, winter.picks)
  claim favors_owners(children, coats, earlier, winter)
  claim breaks_ties_in_turn(children, coats, earlier, winter)

  // The best match is fair, so it's wearable.
  fair_is_wearable(children, coats, earlier, winter.year, bonds, winter.picks)

  // Any other wearable way is fair too, so it's among those that the match does as well as.
  prove every other: List<Pick> {
    if is_wearable(children, coats, winter.year, other) { clothed(other) <= clothed(winter.picks) }
  } by {
    // It has the same bonds.
    fair_is_wearable(children, coats, earlier, winter.year, bonds, other)
  }
}

pub proof fn need_decides_the_fit(child: Child, coat: Coat, year: Year, need: Span?) {
  require is_need(child, year, need)
  claim can_wear(child, coat, year)
    == (coat.is_at_hand(year)
      and need is some(span)
      and coat.low <= span.low
      and span.high <= coat.high)
}

pub proof fn needs_decide_who_fits(children: [Child], coat: Coat, winter: Winter) {
  require has_true_needs(children, winter)
  claim (any child in children { can_wear(child, coat, winter.year) })
    == (coat.is_at_hand(winter.year)
      and any need in winter.needs { need is some(span) and span.is_within(coat) })
}

// Only one sharing keeps the rules, so two winters that have the same bonds have the same wearers.
pub proof fn same_bonds_same_picks(
  children: [Child],
  coats: [Coat],
  earlier: [Winter],
  winter: Winter,
  other_children: [Child],
  other_coats: [Coat],
  other_earlier: [Winter],
  other: Winter,
) {
  require children.size == other_children.size and coats.size == other_coats.size
  require every at, coat in coats { coat.high == other_coats[at].high }
  require breaks_ties_in_turn(children, coats, earlier, winter)
  require breaks_ties_in_turn(other_children, other_coats, other_earlier, other)
  require every child in 0..children.size {
    every coat in 0..coats.size {
      bond_in(children, coats, earlier, winter.year, child, coat)
        == bond_in(other_children, other_coats, other_earlier, other.year, child, coat)
    }
  }

  claim winter.picks == other.picks

  highs = coats.map(coat => Int(coat.high))
  prove every bonds: List<List<Bond>> {
    every other_bonds: List<List<Bond>> {
      if are_true_bonds(children, coats, earlier, winter.year, bonds)
          and are_true_bonds(other_children, other_coats, other_earlier, other.year, other_bonds)
          and matching.is_chosen_in_turn(bonds, highs, winter.picks)
          and matching.is_chosen_in_turn(other_bonds, highs, other.picks) {
        winter.picks == other.picks
      }
    }
  } by {
    // The two tables agree in every cell.
    prove bonds == other_bonds
    matching.only_one_is_chosen(bonds, highs, winter.picks, other.picks)
  }
}
