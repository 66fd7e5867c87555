// Who wears what in every winter, from the eldest's first until the last coat is outgrown.
import ./child { Child, have_distinct_ids }
import ./coat { Coat }
import ./family { Family }
import ./season { Year }
import ./standing { Standing }
import ./winter {
  Winter, breaks_ties_in_turn, clothes_the_most, favors_owners, has_true_needs, is_idle,
  wastes_no_coat,
}

part proofs/plan

// A plan looks at least this far ahead, to show which coats are still to be found.
const least_winters_ahead = 3

pub type Plan {
  pub readonly children: List<Child>,
  pub readonly coats: List<Coat>,
  pub readonly winters: List<Winter>,
}
  claim @winters.size > 0 and are_planned(@children, @coats, @winters[0].year, @winters)
  // No winter is left out in which anyone could wear any coat.
  claim every year: Year {
    @winters[0].year <= year < @winters[0].year + @winters.size or is_idle(@children, @coats, year)
  }

spec fn are_planned(children: [Child], coats: [Coat], first: Int, winters: [Winter]) -> Bool {
  every at, winter in winters {
    winter.year == first + at
      and has_true_needs(children, winter)
      and wastes_no_coat(children, coats, winter)
      and clothes_the_most(children, coats, winter.year, winter.picks)
      and favors_owners(children, coats, winters[..at], winter)
      and breaks_ties_in_turn(children, coats, winters[..at], winter)
  }
}

pub fn Plan.new(family: Family, this_winter: Year) -> Plan {
  claim terminates
  claim is_permutation(result.children, family.children) and result.coats == family.coats

  // The eldest chooses first, and of two who were born on one day, the one who was added first.
  claim every later, younger in result.children {
    every elder in result.children[..later] { family.is_elder(elder, younger) }
  }

  // It has this winter, and each that anyone needs a coat in until three winters from now.
  claim result.first_year() <= this_winter <= result.last_year()
  claim every child in result.children {
    result.first_year() <= season.first_winter(child)
      and result.last_year() >= min(season.last_winter(child), this_winter + 3)
  }

  // It has every winter that has a note.
  claim every coat in result.coats {
    every note in coat.notes { result.first_year() <= note.winter <= result.last_year() }
  }

  children = family.eldest_first()
  (earliest, latest) = noted_years(family.coats, this_winter)
  first = min(earliest, children.map(season.first_winter).min() else earliest)
  last = max(latest, children.map(season.last_winter).max() else latest)
  var winters = plan_winters(children, family.coats, first, last)

  // One winter is kept after the last that has a coat in it, to show that coat going to the attic.
  last_worn = winters.find_last_where(winter => winter.picks.any(pick => pick is not none)) else 0
  proof idle_outside_childhood(children, family.coats, first, last)
  prove every at, winter in winters {
    if at > last_worn { is_idle(children, family.coats, winter.year) }
  } by {
    idle_if_unworn(children, family.coats, winter)
  }

  prove every year: Year {
    if first + last_worn < year <= last {
      winters[year - first].year == year and is_idle(children, family.coats, year)
    }
  }

  last_shown = max(latest, this_winter + least_winters_ahead)
  winters.truncate(max(last_worn + 1, last_shown - first) + 1)
  Plan { children, coats: family.coats, winters }
}

// Returns the first and the last of this winter and those that have a note.
fn noted_years(coats: [Coat], this_winter: Year) -> (Year, Year) {
  claim result.0 <= this_winter <= result.1
  claim every coat in coats {
    every note in coat.notes { result.0 <= note.winter <= result.1 }
  }

  var earliest = this_winter, latest = this_winter
  for coat in coats {
    for note in coat.notes {
      (earliest, latest) = (min(earliest, note.winter), max(latest, note.winter))
    }
  }

  (earliest, latest)
}

fn plan_winters(children: [Child], coats: [Coat], first: Year, last: Year) -> List<Winter> {
  require first <= last
  proved require have_distinct_ids(children)
  claim result.size == last - first + 1
  claim are_planned(children, coats, first, result)

  var winters = List<Winter>()
  for year in first..last + 1 {
    // A winter depends only on those before it, so adding one leaves them planned.
    invariant winters.size == year - first and are_planned(children, coats, first, winters)

    winters.push(Winter(children, coats, year, winters))
  }

  winters
}

pub fn Plan.first_year(self) -> Year { @winters[0].year }

pub fn Plan.last_year(self) -> Year { @winters[@winters.size - 1].year }

pub spec fn Plan.has_winter(self, year: Int) -> Bool { @first_year() <= year <= @last_year() }

// Returns the position of this year's winter, or of the nearest that's planned.
pub fn Plan.position_of(self, year: Int) -> Size {
  (year - @first_year()).clamp(0, @winters.size - 1)
}

// Returns how a coat stands as the winter `at` begins, going by its notes up to `noted_by`.
pub fn Plan.standing(self, coat: Size, at: Size, noted_by: Int) -> Standing {
  require coat < @coats.size and at < @winters.size

  Standing(@children, @winters[..at], @coats[coat], coat, noted_by)
}
