// A child and their measured heights. Only this file can change a mark, and it never alters one.
import json { Json }
import time { Date }
import ./length { Height }
import ./looks { Look }
import ./typical { Chart }

pub const first_year = 1900
pub const last_year = 2200

// The limits catch a mistyped year, which would give the page centuries of winters to plan.
pub type Day = Date where first_year <= it.year <= last_year

pub data Mark { date: Day, height: Height }
pub data Profile { name: Text, born: Day, chart: Chart = :either, look: Look = Look {} }

// Each profile has the birthday that's in the way.
pub type Refusal = before_birth(Profile) | already_marked | born_after_a_mark(Profile)

pub type Child {
  pub readonly key id: Int,
  pub readonly profile: Profile,
  pub readonly marks: List<Mark>,
}
  // The marks are in order, with one at most for a day, and none from before the child was born.
  // allow(slow-guard): A child has dozens of marks, or a few hundred at most.
  claim every later in 0..@marks.size {
    every earlier in 0..later { @marks[earlier].day() < @marks[later].day() }
  }
  claim every mark in @marks { @profile.born.day_number() <= mark.day() }
  // These two cover any method that's added later, too.
  claim every method except [remove_mark] {
    every mark in (old self).marks { @marks.has(mark) }
  }
  claim every method except [add_mark] {
    every mark in @marks { (old self).marks.has(mark) }
  }

pub Child is Json

pub fn Mark.day(self) -> Int { @date.day_number() }

pub fn Child.new(id: Int, profile: Profile) -> Child { Child { id, profile, marks: [] } }

pub spec fn have_distinct_ids(children: [Child]) -> Bool {
  every i, a in children {
    every j, b in children { i == j or a.id != b.id }
  }
}

pub fn Child.birth_day(self) -> Int { @profile.born.day_number() }

// Someone who was born on 29 February has most of their birthdays on the 28th.
pub fn Child.birthday(self, age: Int) -> Date {
  require 0 <= age <= 1000
  claim never panics

  @profile.born.plus_months(12 * age) else panic("nobody lives that long")
}

pub fn Child.add_mark(edit self, mark: Mark) {
  claim succeeds == (mark.day() >= @birth_day() and (old @marks).all(it => it.day() != mark.day()))
  claim if succeeds { is_permutation(@marks, old @marks + [mark]) } else { @marks == old @marks }

  if mark.day() < @profile.born.day_number() { fail Refusal.before_birth(@profile) }
  if @marks.any(other => other.day() == mark.day()) { fail Refusal.already_marked }
  @marks.insert(@marks.find_where(other => other.day() > mark.day()) else @marks.size, mark)
}

pub fn Child.remove_mark(edit self, mark: Mark) {
  claim every other in old @marks { other == mark or @marks.has(other) }
  claim every other in @marks { other != mark and (old @marks).has(other) }

  if @marks.find(mark) is some(at) { _ = @marks.remove(at) }
}

pub fn Child.set_profile(edit self, profile: Profile) {
  claim @marks == old @marks
  claim succeeds == @marks.all(mark => profile.born.day_number() <= mark.day())
  claim @profile == if succeeds { profile } else { old @profile }

  if @marks.any(mark => mark.day() < profile.born.day_number()) {
    fail Refusal.born_after_a_mark(profile)
  }

  @profile = profile
}
