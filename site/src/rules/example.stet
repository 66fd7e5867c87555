// The made-up family that a first visit shows.
import time { Date }
import ./child { Day, Mark, Profile }
import ./coat { Coat }
import ./family { Change, Family }
import ./looks { Color, Cut, Look }
import ./note { SettledNote }
import ./season { Year }
import ./typical { Chart }

pub fn example_family() -> Family {
  var family = Family()
  {
    for change in cousins() + marks() + coats() { family.apply(change) }
    family.set_notes(2026, notes())
  } catch _ {
    panic("the example breaks a rule")
  }

  family
}

fn cousins() -> List<Change> {
  [
    cousin("Ada", "2016-04-12", :girl, Look {
      color: :pink,
      hair: :braids,
      hair_color: :ginger,
      skin: :fair,
    }),
    cousin("Ben", "2018-02-03", :boy, Look {
      color: :sky,
      hair: :curls,
      hair_color: :black,
      skin: :deep,
    }),
    cousin("Cleo", "2019-09-21", :girl, Look {
      color: :moss,
      hair: :bob,
      hair_color: :black,
      skin: :golden,
    }),
    cousin("Dev", "2021-06-08", :boy, Look {
      color: :orange,
      hair: :short,
      hair_color: :brown,
      skin: :tan,
    }),
    cousin("Effie", "2024-08-15", :girl, Look {
      color: :plum,
      hair: :bunches,
      hair_color: :blond,
      skin: :fair,
    }),
  ]
}

// They're measured on the birthdays that they spend here, and at some New Years.
fn marks() -> List<Change> {
  marks_of(1, [
    ("2017-04-12", 750), ("2018-04-12", 870), ("2019-04-12", 965), ("2021-04-12", 1110),
    ("2022-04-12", 1175), ("2023-04-12", 1230), ("2024-04-12", 1290), ("2025-04-12", 1345),
    ("2027-01-01", 1450),
  ])
    + marks_of(2, [
      ("2019-02-03", 755), ("2020-02-03", 865), ("2022-02-03", 1025), ("2023-02-03", 1090),
      ("2024-02-03", 1155), ("2025-02-03", 1210), ("2026-02-03", 1265),
    ])
    + marks_of(3, [
      ("2020-09-21", 730), ("2021-09-21", 845), ("2022-09-21", 935), ("2023-09-21", 1010),
      ("2024-09-21", 1075), ("2025-09-21", 1130), ("2027-01-01", 1205),
    ])
    + marks_of(4, [
      ("2022-06-08", 770), ("2023-06-08", 885), ("2024-06-08", 975), ("2026-06-08", 1085),
    ])
    + marks_of(5, [("2025-08-15", 745), ("2026-08-15", 860), ("2027-01-01", 900)])
}

// Their ranges are in centimeters.
fn coats() -> List<Change> {
  [
    coat("Duckling puffer", :yellow, :puffer, (60, 86), 2016, owner: 1),
    coat("Toffee duffle", :brown, :duffle, (76, 96), 2017, owner: 1),
    coat("Red duffle", :red, :duffle, (91, 104), 2018, owner: 1),
    coat("Forest parka", :green, :parka, (104, 117), 2020, owner: 1),
    coat("Navy peacoat", :navy, :peacoat, (114, 128), 2022, owner: 1),
    coat("Plum puffer", :plum, :puffer, (124, 140), 2023, owner: 1),
    coat("Sky anorak", :sky, :parka, (97, 110), 2025, owner: 4),
    coat("Teal duffle", :teal, :duffle, (136, 153), 2026, owner: 1),
  ]
}

// The Duckling puffer has served all five, and the Sky anorak waits for Effie to grow into it.
fn notes() -> List<SettledNote> {
  [
    SettledNote { coat: 1, whereabouts: :worn_out },
    SettledNote { coat: 7, whereabouts: :with_cousin(5) },
  ]
}

fn cousin(name: Str, born: Str, chart: Chart, look: Look) -> Change {
  :add_child(Profile { name, born: day(born), chart, look })
}

fn marks_of(id: Int, millimeters: [(Str, Int)]) -> List<Change> {
  millimeters.map(((date, height)) => :add_mark(id, Mark {
    date: day(date),
    height: height * 1000,
  }))
}

fn coat(
  name: Str,
  color: Color,
  cut: Cut,
  fits: (Int, Int),
  first_winter: Year,
  owner: Int? = none,
) -> Change {
  (low, high) = (fits.0 * 10_000, fits.1 * 10_000)
  :add_coat(Coat { name, color, cut, low, high, first_winter, first_owner: owner })
}

fn day(text: Str) -> Day { Date.parse(text) else panic("not a date") }

expect example_family().children.map(child => child.marks.size) == [9, 7, 7, 4, 3]
