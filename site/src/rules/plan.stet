// Who wears what in every winter, from the eldest's first until the last coat is outgrown.
import ./auction { Pick }
import ./child { Child, have_distinct_ids }
import ./coat { Coat }
import ./family { Family }
import ./season { Year, earliest_winter, latest_winter }
import ./standing { Standing }
import ./winter {
  Winter, bond_in, breaks_ties_in_turn, can_wear, clothes_the_most, favors_owners, has_true_needs,
  is_idle, is_unworn, same_bonds_same_picks, wastes_no_coat,
}

part proofs/plan
part proofs/notes

// A plan looks at least this far ahead, to show which coats are still to be found.
const least_winters_ahead = 3

pub type Plan {
  pub readonly children: List<Child>,
  pub readonly coats: List<Coat>,
  pub readonly winters: List<Winter>,
}
  claim @winters.size > 0 and are_planned(@children, @coats, @winters[0].year, @winters)
  // No winter is left out in which anyone could wear any coat.
  claim every year: Year {
    @winters[0].year <= year < @winters[0].year + @winters.size or is_idle(@children, @coats, year)
  }

spec fn are_planned(children: [Child], coats: [Coat], first: Int, winters: [Winter]) -> Bool {
  every at, winter in winters {
    winter.year == first + at
      and has_true_needs(children, winter)
      and wastes_no_coat(children, coats, winter)
      and clothes_the_most(children, coats, winter.year, winter.picks)
      and favors_owners(children, coats, winters[..at], winter)
      and breaks_ties_in_turn(children, coats, winters[..at], winter)
  }
}

pub fn Plan.new(family: Family, this_winter: Year) -> Plan {
  claim terminates
  claim is_permutation(result.children, family.children) and result.coats == family.coats

  // The eldest chooses first, and of two who were born on one day, the one who was added first.
  claim every later, younger in result.children {
    every elder in result.children[..later] { family.is_elder(elder, younger) }
  }

  // It has this winter, and each that anyone needs a coat in until three winters from now.
  claim result.first_year() <= this_winter <= result.last_year()
  claim every child in result.children {
    result.first_year() <= season.first_winter(child)
      and result.last_year() >= min(season.last_winter(child), this_winter + 3)
  }

  // It has every winter that has a note.
  claim every coat in result.coats {
    every note in coat.notes { result.first_year() <= note.winter <= result.last_year() }
  }

  children = family.eldest_first()
  (earliest, latest) = noted_years(family.coats, this_winter)
  first = min(earliest, children.map(season.first_winter).min() else earliest)
  last = max(latest, children.map(season.last_winter).max() else latest)
  var winters = plan_winters(children, family.coats, first, last)

  // One winter is kept after the last that has a coat in it, to show that coat going to the attic.
  last_worn = winters.find_last_where(winter => winter.picks.any(pick => pick is not none)) else 0
  proof idle_outside_childhood(children, family.coats, first, last)
  prove every at, winter in winters {
    if at > last_worn { is_idle(children, family.coats, winter.year) }
  } by {
    idle_if_unworn(children, family.coats, winter)
  }

  prove every year: Year {
    if first + last_worn < year <= last {
      winters[year - first].year == year and is_idle(children, family.coats, year)
    }
  }

  last_shown = max(latest, this_winter + least_winters_ahead)
  winters.truncate(max(last_worn + 1, last_shown - first) + 1)
  Plan { children, coats: family.coats, winters }
}

// Returns the first and the last of this winter and those that have a note.
fn noted_years(coats: [Coat], this_winter: Year) -> (Year, Year) {
  claim result.0 <= this_winter <= result.1
  claim every coat in coats {
    every note in coat.notes { result.0 <= note.winter <= result.1 }
  }

  var earliest = this_winter, latest = this_winter
  for coat in coats {
    for note in coat.notes {
      (earliest, latest) = (min(earliest, note.winter), max(latest, note.winter))
    }
  }

  (earliest, latest)
}

fn plan_winters(children: [Child], coats: [Coat], first: Year, last: Year) -> List<Winter> {
  require first <= last
  proved require have_distinct_ids(children)
  claim result.size == last - first + 1
  claim are_planned(children, coats, first, result)

  var winters = List<Winter>()
  for year in first..last + 1 {
    // A winter depends only on those before it, so adding one leaves them planned.
    invariant winters.size == year - first and are_planned(children, coats, first, winters)

    winters.push(Winter(children, coats, year, winters))
  }

  winters
}

pub fn Plan.first_year(self) -> Year { @winters[0].year }

pub fn Plan.last_year(self) -> Year { @winters[@winters.size - 1].year }

// Returns the position of this year's winter, or of the nearest that's planned.
pub fn Plan.position_of(self, year: Int) -> Size {
  (year - @first_year()).clamp(0, @winters.size - 1)
}

// Returns how a coat stands as the winter `at` begins, going by its notes up to `noted_by`.
pub fn Plan.standing(self, coat: Size, at: Size, noted_by: Int) -> Standing {
  require coat < @coats.size and at < @winters.size

  Standing(@children, @winters[..at], @coats[coat], coat, noted_by)
}

// Nobody wears a coat in a winter that the plan leaves out.
spec fn Plan.pick_in(self, year: Int, child: Int) -> Pick {
  winter = @winters.get(year - @first_year()) else return none
  winter.picks.get(child) else none
}

// They have the same cousins in the same order, and coats whose ranges go as high.
spec fn have_one_cast(a: Plan, b: Plan) -> Bool {
  a.children.size == b.children.size
    and a.coats.size == b.coats.size
    and (every at, child in a.children { child.id == b.children[at].id })
    and every at, coat in a.coats { coat.high == b.coats[at].high }
}

// The two plans differ only in their notes for `winter` and later ones.
pub proof fn notes_leave_earlier_winters_alone(a: Plan, b: Plan, winter: Year) {
  require a.children == b.children and a.coats.size == b.coats.size
  require every at, coat in a.coats {
    coat.details() == b.coats[at].details() and every year: Year {
      year >= winter or coat.note_for(year) == b.coats[at].note_for(year)
    }
  }

  claim every year: Year {
    every child in 0..a.children.size {
      year >= winter or a.pick_in(year, child) == b.pick_in(year, child)
    }
  }

  prove every year: Year {
    every at, coat in a.coats {
      if year < winter { coat.latest_note(year) == b.coats[at].latest_note(year) }
    }
  } by {
    same_latest_note(coat, b.coats[at], earliest_winter, year)
    same_latest_note(b.coats[at], coat, earliest_winter, year)
  }

  alike_plans_agree(a, b, earliest_winter, winter)
}

// It's noted for this winter, or gone, or still to come.
spec fn is_accounted_for(coat: Coat, winter: Year) -> Bool {
  coat.note_for(winter) is not none or coat.is_gone(winter) or coat.first_winter > winter
}

// The two plans may have had any heights, notes and owners before `winter`. From then on, the same
// coats fit the same cousins and have the same notes, and those still to come are for the same
// owners.
pub proof fn noting_every_coat_cuts_off_the_past(a: Plan, b: Plan, winter: Year) {
  require have_one_cast(a, b)
  require every at, coat in a.coats {
    other = b.coats[at]
    is_accounted_for(coat, winter)
      and is_accounted_for(other, winter)
      and coat.first_winter == other.first_winter
      and (coat.first_winter <= winter or coat.first_owner == other.first_owner)
      and every year: Year {
        year < winter
          or coat.note_for(year) == other.note_for(year) and every child in 0..a.children.size {
            can_wear(a.children[child], coat, year) == can_wear(b.children[child], other, year)
          }
      }
  }

  claim every year: Year {
    every child in 0..a.children.size {
      year < winter or a.pick_in(year, child) == b.pick_in(year, child)
    }
  }

  prove every year: Year {
    every at, coat in a.coats {
      if winter <= year and coat.is_at_hand(year) and b.coats[at].is_at_hand(year) {
        are_named_alike(coat, b.coats[at], winter, year)
      }
    }
  } by {
    same_latest_note(coat, b.coats[at], winter, year)
    same_latest_note(b.coats[at], coat, winter, year)
  }

  alike_plans_agree(a, b, winter, latest_winter + 1)
}
