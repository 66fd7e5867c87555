import random
import time { Date }
import ./child { Mark }
import ./length { Height }
import ./drawn { crowded_family, drawn_family, drawn_whereabouts, with_notes }
import ./family { Change }
import ./model { Choices, Outfits }
import ./helpers { coat, day, family_of, girl, mark, set_note }

// She's typical: 85.7 cm at New Year 2022, and then 95.1, 102.7, 109.4 and 115.1.
fn ada() -> Child { girl("2020-01-01") }

// Returns the years in which a child wears a coat.
fn years_worn(plan: Plan, child: Size, coat_at: Size) -> List<Int> {
  plan.winters.filter(it => it.picks[child] == some(coat_at)).map(it => Int(it.year))
}

test "a coat passes down, and waits in the attic for the next child" {
  plan = Plan(family_of([girl("2023-01-01"), ada()], [coat(90, 105, 2020)]), 2024)
  expect plan.children.map(it => it.id) == [2, 1]
  expect years_worn(plan, 0, 0) == [2022, 2023]
  expect years_worn(plan, 1, 0) == [2025, 2026]
  expect (plan.first_year(), plan.last_year()) == (2019, 2027)
}

test "a coat stays with its wearer, though the next child has grown into it" {
  plan = Plan(family_of([ada(), girl("2021-01-01")], [coat(90, 112, 2020)]), 2024)
  expect years_worn(plan, 0, 0) == [2022, 2023, 2024]
  expect years_worn(plan, 1, 0) == [2025]
}

test "a coat isn't worn before it comes, and starts with the twin who has it" {
  plan = Plan(family_of([ada(), ada()], [coat(90, 112, 2023, owner: 2)]), 2024)
  expect years_worn(plan, 0, 0).is_empty()
  expect years_worn(plan, 1, 0) == [2023, 2024]
}

test "a coat that was given to grow into waits for the twin who has it" {
  // It's too big for both in 2023, and fits both from 2024.
  owner = each(1, 2)
  plan = Plan(family_of([ada(), ada()], [coat(105, 125, 2023, owner: owner)]), 2023)
  expect years_worn(plan, owner - 1, 0) == [2024, 2025, 2026]
  expect years_worn(plan, 2 - owner, 0).is_empty()
}

test "one mark outside a coat's range rules it out for that winter" {
  marks = [mark("2023-12-01", 100), mark("2024-01-20", 106), mark("2024-02-29", 101)]
  for high in [105, 106] {
    plan = Plan(family_of([girl("2020-01-01", marks)], [coat(100, high, 2023)]), 2023)
    expect years_worn(plan, 0, 0).has(2023) == (high == 106)
  }
}

test "a child needs coats from the winter of their birth until they're 18" {
  plan = Plan(family_of([girl("2000-02-20")], [coat(25, 230, 1990)]), 2026)
  expect years_worn(plan, 0, 0) == List.filled_by(19, at => 1999 + at)
  expect plan.last_year() == 2026
}

test "with nobody in it, a plan still has this winter" {
  expect Plan(Family(), 2026).winters.map(it => it.year) == [2026]
}

test "the earliest and the latest birthdays can be planned together" {
  plan = Plan(family_of([girl("1900-01-01"), girl("2200-12-31")], [coat(25, 230, 1899)]), 2026)
  expect (plan.first_year(), plan.last_year()) == (1899, 2218)
}

test "forty coats that are alike go in order to the eldest of sixty" {
  born = day("2020-01-01").day_number()
  girls = List.filled_by(60, at => girl("{Date.from_day_number(born + at)}"))
  plan = Plan(family_of(girls, List.filled(40, coat(100, 150, 2020))), 2027)
  for winter in plan.winters {
    for child, pick in winter.picks {
      expect pick == if child < 40 and 2023 <= winter.year <= 2030 { some(child) } else { none }
    }
  }
}

type Days = Int where 0 <= it <= 8000

data DrawnChild { born: Days, marks: [(Days, Height); 2] }

fn drawn_child(drawn: DrawnChild) -> Child {
  born = Date.from_day_number(15_000 + drawn.born)
  var child = girl("{born}")
  for (age, height) in drawn.marks {
    date = Date.from_day_number(born.day_number() + age)
    child.add_mark(Mark { date, height }) catch :already_marked { continue }
  }

  child
}

// The proofs say nothing of a plan that panics, so this makes some from wild marks.
test "any family can be planned, and no coat is worn at a measured height that it doesn't fit" (
  children: [DrawnChild; 2],
  ranges: [(Height, Height); 2],
) {
  coats = ranges.map(((a, b)) => Coat {
    name: "Coat",
    low: min(a, b),
    high: max(a, b),
    first_winter: 2000,
  })

  plan = Plan(family_of(children.map(drawn_child), coats), 2026)
  for at, child in plan.children {
    for each_mark in child.marks {
      date = each_mark.date
      if 3 <= date.month <= 11 { continue }
      year = if date.month == 12 { date.year } else { date.year - 1 }
      pick = plan.winters.first_where(it => it.year == year)?.picks[at] else continue
      expect plan.coats[pick].low <= each_mark.height <= plan.coats[pick].high
    }
  }
}

// Returns each child's coat, in the order that the family has them.
fn outfits_in(plan: Plan, family: Family, year: Int) -> Outfits {
  family.children.map(child => {
    winter = try plan.winters.first_where(winter => winter.year == year)
    winter.picks[plan.children.find(child) else panic("a child is missing")]
  })
}

// A claim can be wrong, and doesn't reach the JavaScript. This can check both, with `--js`.
test "a plan has the sharing that trying every way gives, in every winter" (
  seed: u32,
  is_crowded: Bool,
) {
  expect_as_modeled(if is_crowded { crowded_family(seed) } else { drawn_family(seed) })
}

test "so does one whose coats have notes" (seed: u32, is_crowded: Bool) {
  family = if is_crowded { crowded_family(seed) } else { drawn_family(seed) }
  expect_as_modeled(with_notes(family, seed))
}

fn expect_as_modeled(family: Family) {
  plan = Plan(family, 2027)
  var earlier = List<Outfits>()
  for year in 2004..2046 {
    worn = outfits_in(plan, family, year)
    expect (year, worn) == (year, Choices(family.children, family.coats, year, earlier).outcome())
    earlier.push(worn)
  }
}

test "a cousin or a coat changes nobody's coat before the first winter that they could" (
  seed: u32,
) {
  family = crowded_family(seed)
  for child in family.children {
    expect_same_until(
      family,
      :remove_child(child.id),
      year => family.coats.any(it => model.fits(child, it, year)),
    )
  }

  for each_coat in family.coats {
    expect_same_until(
      family,
      :remove_coat(each_coat.id),
      year => family.children.any(it => model.fits(it, each_coat, year)),
    )
  }
}

fn expect_same_until(family: Family, removal: Change, could_matter: fn(Int) -> Bool) {
  var smaller = copy family
  smaller.apply(removal)
  (plan, smaller_plan) = (Plan(family, 2027), Plan(smaller, 2027))
  for year in 2018..2046 {
    if could_matter(year) { return }
    expect (year, ids_worn(plan, year)) == (year, ids_worn(smaller_plan, year))
  }
}

// Returns the ids of each wearer and their coat.
fn ids_worn(plan: Plan, year: Int) -> List<(Int, Int)> {
  winter = plan.winters.first_where(winter => winter.year == year) else return []
  var pairs = List<(Int, Int)>()
  for child, pick in winter.picks {
    if pick is some(at) { pairs.push((plan.children[child].id, plan.coats[at].id)) }
  }

  pairs
}

type NotedYear = Int where 2022 <= it <= 2027

test "a note changes nobody's coat in an earlier winter" (seed: u32, winter: NotedYear) {
  var rng = random.new(seed)
  family = with_notes(crowded_family(seed), seed)
  before = Plan(family, 2027)
  for each_coat in family.coats.filter(it => it.first_winter <= winter) {
    var noted = copy family
    set_note(edit noted, each_coat.id, winter, drawn_whereabouts(edit rng, family))
    after = Plan(noted, 2027)
    for year in 2018..winter { expect ids_worn(after, year) == ids_worn(before, year) }
  }
}

test "once every coat is noted or gone, who wore what before makes no difference" (
  seed: u32,
  winter: NotedYear,
) {
  var rng = random.new(seed)
  var family = with_notes(crowded_family(seed), seed)
  var other = copy family
  for each_coat in copy family.coats {
    if each_coat.first_winter > winter or model.is_gone(each_coat, winter) { continue }
    is_old = rng.below(2) == 0
    whereabouts = drawn_whereabouts(edit rng, family)
    set_note(edit family, each_coat.id, winter, whereabouts, is_old: is_old)
    set_note(edit other, each_coat.id, winter, whereabouts, is_old: is_old)
    for year in each_coat.first_winter..winter {
      set_note(edit other, each_coat.id, year, drawn_whereabouts(edit rng, family))
    }
  }

  (plan, other_plan) = (Plan(family, 2027), Plan(other, 2027))
  for year in winter..2046 { expect ids_worn(plan, year) == ids_worn(other_plan, year) }
}

test "a plan has every noted winter, even before the eldest's birth or long after now" {
  noted = coat(200, 210, 2010).noted(2012, :lost).noted(2050, :attic)
  plan = Plan(family_of([ada()], [noted]), 2027)
  expect (plan.first_year(), plan.last_year()) == (2012, 2050)
}
