import time { Date }
import ./child { Child, Day, Mark, Profile }

pub fn day(text: Str) -> Day { Date.parse(text) else panic("not a date") }

pub fn cm(count: Int) -> Int { count * 10_000 }

pub fn mark(date: Str, height: Int) -> Mark { Mark { date: day(date), height: cm(height) } }

pub fn girl(born: Str, marks: [Mark] = []) -> Child {
  var child = Child(1, Profile { name: "Ada", born: day(born), chart: :girl })
  for each_mark in marks { child.add_mark(each_mark) }
  child
}
