import time { Date }
import ./child { Child, Day, Mark, Profile }
import ./coat { Coat }
import ./family { Family }
import ./season { Year }

pub fn day(text: Str) -> Day { Date.parse(text) else panic("not a date") }

pub fn cm(count: Int) -> Int { count * 10_000 }

pub fn mark(date: Str, height: Int) -> Mark { Mark { date: day(date), height: cm(height) } }

pub fn girl(born: Str, marks: [Mark] = []) -> Child {
  var child = Child(1, Profile { name: "Ada", born: day(born), chart: :girl })
  for each_mark in marks { child.add_mark(each_mark) }
  child
}

pub fn coat(low: Int, high: Int, first_winter: Year, owner: Int? = none) -> Coat {
  Coat { name: "Coat", low: cm(low), high: cm(high), first_winter, owner }
}

// The children get ids from 1 up, and so do the coats.
pub fn family_of(children: [Child], coats: [Coat]) -> Family {
  var family = Family()
  for at, child in children {
    family.apply(:add_child(child.profile))
    for each_mark in child.marks { family.apply(:add_mark(at + 1, each_mark)) }
  }

  for each_coat in coats { family.apply(:add_coat(each_coat)) }
  family
}
