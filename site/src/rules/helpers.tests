import time { Date }
import ./child { Child, Day, Mark, Profile }
import ./coat { Coat }
import ./family { Change, Family, Noting }
import ./note { Whereabouts }
import ./season { Year }

pub fn day(text: Str) -> Day { Date.parse(text) else panic("not a date") }

pub fn cm(count: Int) -> Int { count * 10_000 }

pub fn mark(date: Str, height: Int) -> Mark { Mark { date: day(date), height: cm(height) } }

pub fn girl(born: Str, marks: [Mark] = []) -> Child {
  var child = Child(1, Profile { name: "Ada", born: day(born), chart: :girl })
  for each_mark in marks { child.add_mark(each_mark) }
  child
}

pub fn coat(low: Int, high: Int, first_winter: Year, owner: Int? = none) -> Coat {
  Coat { name: "Coat", low: cm(low), high: cm(high), first_winter, owner }
}

// The children get ids from 1 up, and so do the coats.
pub fn family_of(children: [Child], coats: [Coat]) -> Family {
  var family = Family()
  for at, child in children {
    family.apply(:add_child(child.profile))
    for each_mark in child.marks { family.apply(:add_mark(at + 1, each_mark)) }
  }

  for at, each_coat in coats {
    family.apply(:add_coat(each_coat))
    for note in each_coat.notes {
      family.apply(noting(at + 1, note.winter, note.whereabouts, is_old: note.is_old))
    }
  }

  family
}

pub fn noting(
  coat_id: Int,
  winter: Year,
  whereabouts: Whereabouts?,
  is_old: Bool = false,
) -> Change {
  :set_notes(winter, [Noting { coat: coat_id, whereabouts, is_old }])
}

fn named_girl(name: Str, born: Str, height: Int) -> Child {
  var child = girl(born, [mark("2026-06-01", height)])
  child.set_profile(Profile { ..child.profile, name })
  child
}

// All three of these cousins fit both of these coats in 2026–27.
pub fn ivy(name: Str = "Ivy") -> Child { named_girl(name, "2019-06-01", 120) }

pub fn jo() -> Child { named_girl("Jo", "2019-09-01", 119) }

pub fn kit() -> Child { named_girl("Kit", "2020-01-01", 118) }

pub fn baby() -> Child {
  Child(1, Profile { name: "Max", born: day("2027-01-01"), chart: :boy })
}

pub fn duffle(owner: Int? = none) -> Coat {
  Coat { ..coat(115, 130, 2026), name: "Red duffle", owner }
}

pub fn parka() -> Coat { Coat { ..coat(118, 136, 2026), name: "Navy parka" } }

pub fn anorak(owner: Int? = none) -> Coat {
  Coat { ..coat(122, 134, 2027), name: "Green anorak", owner }
}
