// Families for tests to draw. Generated values seldom make cousins compete for a coat, or land on
// the very end of its range, so these are built from a seed.
import random { Rng }
import time { Date }
import ./child { Child, Mark, Profile }
import ./coat { Coat }
import ./family { Family }
import ./helpers { family_of, set_note }
import ./length { Height, Unit }
import ./model { Choices, Outfits }
import ./note { Whereabouts }
import ./plan { Plan }
import ./typical { Chart }

const names: List<Text> = ["Ivy", "Jo", "Kit", "Lou"]

// The days on which a rule changes, as a month and a day.
const edges = [(11, 30), (12, 1), (12, 2), (1, 1), (2, 28), (2, 29), (3, 1)]

// A page is slow to read, so its tests take just this many seeds. A test below shows that they
// reach the hard cases.
pub const page_seeds = 64

// It has up to four cousins, born within four years, and up to five coats.
pub fn drawn_family(seed: u32) -> Family {
  var rng = random.new(seed)
  start = 2006 + rng.below(18)
  var children = List<Child>(), coats = List<Coat>()
  for name in names[..[1, 2, 3, 3, 4, 4][rng.below(6)]] {
    children.push(drawn_child(edit rng, name, start + rng.below(4)))
  }

  for at in 0..[0, 2, 3, 4, 5, 5][rng.below(6)] {
    coats.push(drawn_coat(edit rng, "Coat{at}", children, start))
  }

  var family = family_of(children, coats)
  family.apply(:set_unit(Unit.all[rng.below(2)]))
  family
}

// Its five cousins and four coats come from so few birthdays and ranges that most winters have
// ties.
pub fn crowded_family(seed: u32) -> Family {
  var rng = random.new(seed)
  birthdays = ["2019-06-01", "2019-06-01", "2019-09-01", "2020-06-01", "2025-01-01"]
  children = List.filled_by(5, _ => helpers.girl(birthdays[rng.below(5)]))
  coats = List.filled_by(4, _ => {
    owner = if rng.below(2) == 0 { none } else { some(1 + rng.below(5)) }
    helpers.coat(95 + 10 * rng.below(3), 120 + 10 * rng.below(3), 2022 + rng.below(5), owner: owner)
  })

  family_of(children, coats)
}

// Gives each coat up to four notes, in its first few winters up to 2027–28. A third of them
// leave it old.
pub fn with_notes(take family: Family, seed: u32) -> Family {
  var rng = random.new(seed ^ 0x5eed)
  for coat in copy family.coats {
    for _ in 0..rng.below(5) {
      winter = coat.first_winter + rng.below(7)
      if winter <= 2027 {
        is_old = (Int(seed) + coat.id + winter) % 3 == 0
        set_note(edit family, coat.id, winter, drawn_whereabouts(edit rng, family), is_old: is_old)
      }
    }
  }

  family
}

pub fn drawn_whereabouts(edit rng: Rng, family: Family) -> Whereabouts {
  match rng.below(10) {
    0 => :worn_out
    1 => :lost
    2 => :given_away
    3 | 4 => :attic
    else => :with_cousin(family.children[rng.below(family.children.size)].id)
  }
}

fn drawn_date(edit rng: Rng, year: Int) -> Date {
  (month, day) = if rng.below(2) == 0 {
    edges[rng.below(edges.size)]
  } else {
    (1 + rng.below(12), 1 + rng.below(28))
  }

  Date.of(year, month, day) else Date { year, month: 2, day: 28 }
}

// Most marks are within a tenth of typical. One in ten is wild, so that heights also go down.
fn drawn_child(edit rng: Rng, name: Str, year: Int) -> Child {
  profile = Profile { name, born: drawn_date(edit rng, year), chart: Chart.all[rng.below(3)] }
  var child = Child(1, profile)
  for _ in 0..rng.below(7) {
    age = rng.below(20)
    date = if rng.below(3) == 0 {
      model.birthday(child, age)
    } else {
      drawn_date(edit rng, year + age)
    }

    if date < profile.born or child.marks.any(mark => mark.date == date) { continue }
    typical = profile.chart.height_at(date.day_number() - child.birth_day())
    height = if rng.below(10) == 0 {
      250_000 + rng.below(2_050_001)
    } else {
      typical * (900 + rng.below(201)) / 1000
    }

    child.add_mark(Mark { date, height: height / 100 * 100 })
  }

  child
}

// Each end of its range is a height that a cousin reaches in some winter, or just misses it.
fn drawn_coat(edit rng: Rng, name: Str, children: [Child], start: Int) -> Coat {
  child = children[rng.below(children.size)]
  age = if rng.below(4) == 0 { rng.below(18) } else { 2 + rng.below(5) }
  year = child.profile.born.year + age
  (low, _) = model.heights_in(child, year) else (600_000, 0)
  (_, high) = model.heights_in(child, year + rng.below(4)) else (0, 1_900_000)
  ends =
    [low + rng.below(2), high - rng.below(2)].map(end => end.clamp(250_000, 2_300_000)).sorted()
  owner = rng.below(children.size + 1)
  Coat {
    name,
    low: ends[0],
    high: ends[1],
    first_winter: [start - 2, year - 1, year, year, year + 1][rng.below(5)],
    first_owner: if owner == 0 { none } else { some(owner) },
  }
}

test "the page's families have contests, owners who give way, and coats that only just fit" {
  var contests = 0, owners_giving_way = 0, exact_fits = 0, near_misses = 0, grown_into = 0
  for seed in 0..page_seeds {
    plan = Plan(drawn_family(u32(seed)), 2027)
    var earlier = List<Outfits>()
    for winter in plan.winters {
      for child, row in Choices(plan.children, plan.coats, winter.year, earlier).merits {
        need = winter.needs[child] else continue
        for at, coat in plan.coats {
          if need.low + 1 == coat.low or need.high - 1 == coat.high { near_misses += 1 }
          merit = row[at] else continue
          if need.low == coat.low or need.high == coat.high { exact_fits += 1 }
          if winter.picks[child] is none { contests += 1 }
          if merit.1 == 1 and winter.picks[child] != at { owners_giving_way += 1 }
          if merit.2 == 1 and coat.first_winter < winter.year { grown_into += 1 }
        }
      }

      earlier.push(winter.picks)
    }
  }

  expect min(contests, min(exact_fits, near_misses)) >= 50
  expect owners_giving_way >= 5 and grown_into >= 5
}

test "with notes, they have coats that come back, wait with a cousin, or are given up by her" {
  var returns = 0, waits = 0, given_up = 0, overruled = 0
  for seed in 0..page_seeds {
    plan = Plan(with_notes(drawn_family(u32(seed)), u32(seed)), 2027)
    var earlier = List<Outfits>()
    for winter in plan.winters {
      for at, coat in plan.coats {
        wearer = winter.picks.find(some(at))
        if wearer is not none and model.is_gone(coat, winter.year - 1) { returns += 1 }
        :noted(:with_cousin(id), _) = model.news_of(coat, at, winter.year, earlier) else continue
        if wearer is some(child) {
          given_up += Int(plan.children[child].id != id)
        } else {
          waits += 1
        }

        if earlier.last()?.find(some(at)) is some(child) and plan.children[child].id != id {
          overruled += 1
        }
      }

      earlier.push(winter.picks)
    }
  }

  expect [returns, waits, given_up, overruled].all(count => count >= 5)
}
