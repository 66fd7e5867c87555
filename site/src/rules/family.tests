import json
import random
import ./drawn { drawn_family, with_notes }
import ./helpers { cm, coat, day, family_of, girl, mark, set_note }
import ./plan { Plan }

test "a newcomer doesn't get the coats of a child who was removed" {
  var family = family_of([girl("2020-01-01")], [coat(90, 100, 2022, owner: 1)])
  family.apply(:remove_child(1))
  family.apply(:add_child(girl("2021-01-01").profile))
  expect family.coats.map(it => it.first_owner) == [none]
}

test "a change to someone who has been removed is refused" {
  var family = family_of([girl("2020-01-01")], [])
  expect family.apply(:add_mark(2, mark("2022-01-01", 86))) fails Removed {}
  expect family.apply(:edit_coat(coat(90, 100, 2022))) fails Removed {}
  expect family.apply(:add_coat(coat(90, 100, 2022, owner: 2))) fails Removed {}
}

test "one height that's refused keeps out those that came with it, and says whose it is" {
  children = [girl("2020-01-01"), girl("2020-01-01", [mark("2022-01-01", 86)]), girl("2022-01-02")]
  var family = family_of(children, [])
  (child, obstacle) = each(
    (1, Obstacle.refused(:already_marked)),
    (2, Obstacle.refused(:already_marked)),
    (3, Obstacle.refused(:before_birth(children[2].profile))),
    (4, Obstacle.removed),
  )

  rows = [Measuring { child: 1, height: cm(85) }, Measuring { child, height: cm(87) }]
  expect family.apply(:add_marks(day("2022-01-01"), rows)) fails Unmeasured { child, obstacle }
  expect family == family_of(children, [])
}

test "heights that are taken together give the plan that they would one at a time" (seed: u32) {
  before = with_notes(drawn_family(seed), seed)
  var rng = random.new(seed ^ 0xd00f)

  // Some of these days are before a birth, and some have a mark.
  days = before.children.flat_map(it => it.marks.map(taken => taken.date) + [it.profile.born])
    + [day("2027-03-01")]
  date = days[rng.below(days.size)]
  var rows = List<Measuring>()
  for child in before.children {
    if rng.below(4) > 0 {
      rows.push(Measuring { child: child.id, height: cm(50 + rng.below(90)) })
    }
  }

  var together = copy before, singly = copy before, is_refused = false
  together.apply(:add_marks(date, rows)) catch Unmeasured(_) { expect together == before }
  rng.shuffle(edit rows)
  for row in rows {
    singly.apply(:add_mark(row.child, Mark { date, height: row.height })) catch Refusal(_) {
      is_refused = true
    }
  }

  expected = if is_refused { before } else { singly }
  expect together == expected and Plan(together, 2027) == Plan(expected, 2027)
}

test "the eldest comes first" {
  family = family_of([girl("2021-01-01"), girl("2019-01-01"), girl("2020-01-01")], [])
  expect family.eldest_first().map(it => it.id) == [2, 3, 1]
}

type Edit = change(Change) | notes(winter: Year, rows: List<SettledNote>)

test "a family reads back as it was saved" (edits: List<Edit>) {
  var family = family_of([girl("2020-01-01", [mark("2022-01-01", 86)])], [coat(90, 100, 2022)])
  for step in edits {
    before = copy family
    {
      match step {
        :change(change) => family.apply(change)
        :notes(winter, rows) => family.set_notes(winter, rows)
      }
    } catch _ {
      expect family == before
    }
  }

  expect json.try_decode<Family>(json.encode(family)) == family
}

type SmallId = Int where -1 <= it <= 4

test "a family is read with just the owners who are in it, and newcomers own nothing" (
  owners: [SmallId?; 3],
  absent: List<SmallId>,
) {
  var family = family_of(List.filled(3, girl("2020-01-01")), [])
  family.apply(:set_unit(:inches))
  for id in absent {
    family.apply(:remove_child(id)) catch Removed(_) { continue }
  }

  var coats = List<Coat>()
  for at, owner in owners {
    coats.push(Coat { ..coat(90, 100, 2022, owner: owner), id: at + 1 })
    is_present = owner is some(id) and 1 <= id <= 3 and not absent.has(id)
    family.apply(:add_coat(coat(90, 100, 2022, owner: if is_present { owner } else { none })))
  }

  text = json.fill(`{"children": ?, "coats": ?, "unit": "inches"}`, family.children, coats)
  var found = json.decode<Family>(text)
  expect found == family
  for _ in 0..4 { found.apply(:add_child(girl("2021-01-01").profile)) }
  expect found.coats == family.coats
}

test "a saved family that breaks a rule isn't read" {
  children = [girl("2020-01-01", [mark("2022-01-01", 86)]), girl("2021-01-01")]
  saved = json.encode(family_of(children, [coat(90, 100, 2022), coat(110, 120, 2023)]))
  expect json.try_decode<Family>(saved) is not none
  (right, wrong) = each(
    (`"id":2,"profile"`, `"id":1,"profile"`),
    (`"id":2,"name"`, `"id":1,"name"`),
    (`"low":900000`, `"low":1000001`),
    (`"height":860000`, `"height":249999`),
    (`"first_winter":2023`, `"first_winter":2221`),
    ("2021-01-01", "1899-12-31"),
  )

  expect saved.contains(right) and json.try_decode<Family>(saved.replace(right, wrong)) is none
}

test "a family is saved as the first release saved it, but for its notes, and that still opens" {
  look = `"look":{"color":"red","hair":"short","hair_color":"brown","skin":"golden"}`
  saved = [
    `{"children":[{"id":1,"profile":{"name":"Ivy","born":"2019-06-01","chart":"girl",`,
    look,
    `},"marks":[{"date":"2026-06-01","height":1200000}]}],`,
    `"coats":[{"id":1,"name":"Red duffle","low":1150000,"high":1300000,"first_winter":2026,`,
    `"owner":1,"color":"red","cut":"duffle"}],"unit":"centimeters"}`,
  ].join("")
  var family = family_of([helpers.ivy()], [helpers.duffle(owner: 1)])
  expect json.decode<Family>(saved) == family
  expect json.encode(family) == saved.replace(`"duffle"}`, `"duffle","notes":[]}`)

  set_note(edit family, 1, 2027, :worn_out)
  set_note(edit family, 1, 2026, :with_cousin(1))
  notes = `[{"winter":2026,"whereabouts":{"with_cousin":1},"is_old":false},`
    + `{"winter":2027,"whereabouts":"worn_out","is_old":false}]`
  noted = saved.replace(`"duffle"}`, `"duffle","notes":` + notes + "}")
  expect json.encode(family) == noted and json.decode<Family>(noted) == family

  // The first notes didn't say whether a coat was old.
  expect json.decode<Family>(noted.replace(`,"is_old":false`, "")) == family
}
