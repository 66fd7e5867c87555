// Why a plan loses no winter in which a coat could be worn.
part of plan

proof fn idle_outside_childhood(children: [Child], coats: [Coat], first: Year, last: Year) {
  require every child in children {
    first <= season.first_winter(child) and season.last_winter(child) <= last
  }

  claim every year: Year { first <= year <= last or is_idle(children, coats, year) }
}

proof fn idle_if_unworn(children: [Child], coats: [Coat], winter: Winter) {
  require wastes_no_coat(children, coats, winter)
  claim if winter.picks.all(pick => pick is none) { is_idle(children, coats, winter.year) }
}
