// The cousins and the coats that the tests share, and short ways to make others.
import time { Date }
import ./child { Child, Day, Mark, Profile }
import ./coat { Coat }
import ./family { Family }
import ./note { SettledNote, Whereabouts }
import ./season { Year }

pub fn day(text: Str) -> Day { Date.parse(text) else panic("not a date") }

pub fn cm(count: Int) -> Int { count * 10_000 }

pub fn mark(date: Str, height: Int) -> Mark { Mark { date: day(date), height: cm(height) } }

pub fn girl(born: Str, marks: [Mark] = [], name: Str = "Ada") -> Child {
  var child = Child(1, Profile { name, born: day(born), chart: :girl })
  for each_mark in marks { child.add_mark(each_mark) }
  child
}

pub fn coat(low: Int, high: Int, first_winter: Year, owner: Int? = none) -> Coat {
  Coat { name: "Coat", low: cm(low), high: cm(high), first_winter, first_owner: owner }
}

// The children get ids from 1 up, and so do the coats.
pub fn family_of(children: [Child], coats: [Coat]) -> Family {
  var family = Family()
  for at, child in children {
    family.apply(:add_child(child.profile))
    for each_mark in child.marks { family.apply(:add_mark(at + 1, each_mark)) }
  }

  for at, each_coat in coats {
    family.apply(:add_coat(each_coat))
    for note in each_coat.notes {
      set_note(edit family, at + 1, note.winter, note.whereabouts, is_old: note.is_old)
    }
  }

  family
}

// Gives a coat just this note, with nothing checked against a form or settled.
pub fn set_note(
  edit family: Family,
  coat_id: Int,
  winter: Year,
  whereabouts: Whereabouts?,
  is_old: Bool = false,
) {
  family.set_notes(winter, [SettledNote { coat: coat_id, whereabouts, is_old }])
}

// Ivy, Jo and Kit all fit both the duffle and the parka in 2026–27.
pub fn ivy(name: Str = "Ivy") -> Child { girl("2019-06-01", [mark("2026-06-01", 120)], name: name) }

pub fn jo() -> Child { girl("2019-09-01", [mark("2026-06-01", 119)], name: "Jo") }

pub fn kit() -> Child { girl("2020-01-01", [mark("2026-06-01", 118)], name: "Kit") }

pub fn baby() -> Child {
  Child(1, Profile { name: "Max", born: day("2027-01-01"), chart: :boy })
}

pub fn duffle(owner: Int? = none) -> Coat {
  Coat { ..coat(115, 130, 2026), name: "Red duffle", first_owner: owner }
}

pub fn parka() -> Coat {
  Coat { ..coat(118, 136, 2026), name: "Navy parka", cut: :parka }
}

pub fn anorak(owner: Int? = none) -> Coat {
  Coat { ..coat(122, 134, 2027), name: "Green anorak", first_owner: owner }
}
