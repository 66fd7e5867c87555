// The proofs stop at the source. These tests read the page itself, which runs as JavaScript, and
// hold what it shows to a plain model of the rules.
import test_tabs { BrowserTab, css }
import ./page_helpers { notes_on, open_with, unworn_line }
import ./rules/drawn { drawn_family, page_seeds, with_notes }
import ./rules/family { Family }
import ./rules/length { Unit }
import ./rules/model { Choices, News, Outfits }
import ./rules/note { Whereabouts }

with test_tabs

// What the page says of one winter. `outfits` is read from its rows, and follows the family's
// order.
data Shown { year: Int, summary: List<Text>, rows: List<Text>, attic: List<Text>, outfits: Outfits }

fn read_winters(tab: BrowserTab, family: Family) -> List<Shown> {
  tab.texts(css(".column .year")).map(label => {
    year = label[..4].to_int() else panic("not a winter")
    tab.type("Winter", "{year}")
    rows = tab.texts(css(".wearers li"))
    Shown {
      year,
      summary: tab.texts(css(".winter h2, .winter .summary")),
      rows,
      attic: tab.texts(css(".resting li")),
      outfits: family.children.map(child => {
        row = try rows.first_where(row => row.starts_with(child.profile.name))
        family.coats.find_where(coat => row.contains(coat.name))
      }),
    }
  })
}

fn outfits_in(winters: [Shown], family: Family, year: Int) -> Outfits {
  winters.first_where(winter => winter.year == year)?.outfits else family.children.map(_ => none)
}

// Each winter has the one sharing that the rules give.
fn expect_best_matchings(family: Family, winters: [Shown]) {
  first = winters[0].year
  expect winters.map(winter => winter.year) == List.filled_by(winters.size, at => first + at)
  expect first <= 2027 < first + winters.size

  // This takes in the winters that the page leaves out, where it shows nobody in a coat.
  var earlier = List<Outfits>()
  for year in 2000..2050 {
    choices = Choices(family.children, family.coats, year, earlier)
    earlier.push(outfits_in(winters, family, year))
    expect (year, outfits_in(winters, family, year)) == (year, choices.outcome())
  }
}

fn label_of(year: Int) -> Text { "{year}–{"{year + 1}"[2..]}" }

// The ends are rounded outward, to tenths.
fn range_text(heights: (Int, Int), unit: Unit) -> Text {
  (tenth, symbol) = if unit == :inches { (2540.0, "in") } else { (1000.0, "cm") }
  (low, high) = ((F64(heights.0) / tenth).floor() / 10.0, (F64(heights.1) / tenth).ceil() / 10.0)
  "≈ {low.to_fixed(1)}–{high.to_fixed(1)} {symbol}"
}

fn wearer_of(coat: Size, family: Family, outfits: Outfits) -> Text? {
  family.children[try outfits.find(some(coat))].profile.name
}

fn name_of(id: Int, family: Family) -> Text {
  family.children.first_where(child => child.id == id)?.profile.name else panic("not a cousin")
}

fn note_text(noted: Whereabouts, family: Family) -> Text {
  match noted {
    :with_cousin(id) => "With {name_of(id, family)}"
    :attic => "In the attic"
    :worn_out => "Worn out"
    :lost => "Lost"
    :given_away => "Given away"
  }
}

// Returns none for a child who's unborn or grown up.
fn expected_row(family: Family, child: Size, winter: Shown, news: [News]) -> Text? {
  who = family.children[child]
  start = "{who.profile.name} {range_text(try model.heights_in(who, winter.year), family.unit)}"
  at = winter.outfits[child] else {
    one_fits = family.coats.any(coat => model.fits(who, coat, winter.year))
    return "{start} Needs a coat… {if one_fits { "all that fit are taken" } else { "none fits all winter" }}"
  }

  coat = family.coats[at]
  from: Text = match news[at] {
    :noted(:with_cousin(id), _) => name_of(id, family)
    :worn(wearer) => family.children[wearer].profile.name
    :given(_) if coat.first_winter == winter.year => return "{start} {coat.name} new this winter"
    else => "the attic"
  }

  "{start} {coat.name} {if from == who.profile.name { "kept on" } else { "from {from}" }}"
}

fn expected_summary(clothed: Int, children: Int) -> Text {
  if children == 0 { return "Nobody needs a child’s coat this winter." }
  if clothed == 0 { return "Nobody has a coat." }
  if clothed == children { return "Everyone has a coat." }
  "{clothed} of {children} cousins {if clothed == 1 { "has" } else { "have" }} a coat."
}

// `winters` begins with the one whose attic this is.
fn expected_attic(family: Family, winters: [Shown], news: [News]) -> List<Text> {
  var attic = List<Text>()
  for at, coat in family.coats {
    if coat.first_winter > winters[0].year or winters[0].outfits.has(some(at)) { continue }
    if model.is_gone(coat, winters[0].year) { continue }
    if news[at] is :noted(:with_cousin(id), _) {
      attic.push("{coat.name} with {name_of(id, family)}")
      continue
    }

    turns = winters.filter_map(winter => {
      "{try wearer_of(at, family, winter.outfits)} in {label_of(winter.year)}"
    })

    attic.push("{coat.name} {turns.first() else "no more turns"}")
  }

  attic
}

fn expect_true_words(family: Family, winters: [Shown]) {
  eldest_first = List
    .filled_by(family.children.size, child => child)
    .sorted_by(child => family.children[child].profile.born)
  for at, winter in winters {
    earlier = winters[..at].map(it => it.outfits)
    news = List.filled_by(
      family.coats.size,
      coat => model.news_of(family.coats[coat], coat, winter.year, earlier),
    )
    rows = eldest_first.filter_map(child => expected_row(family, child, winter, news))
    clothed = winter.outfits.count(outfit => outfit is not none)
    expect winter.rows == rows
    expect winter.summary
      == ["Winter {label_of(winter.year)}", expected_summary(clothed, rows.size)]
    expect winter.attic == expected_attic(family, winters[at..], news)
  }
}

// A card has a line for each run of winters, from the coat's first wearer to its last.
fn expected_turns(coat: Size, family: Family, winters: [Shown]) -> List<Text> {
  holders = winters.map(winter => wearer_of(coat, family, winter.outfits))
  var start = holders.find_where(holder => holder is not none) else return []
  last = holders.find_last_where(holder => holder is not none) else return []
  places = List.filled_by(winters.size, at => {
    holders[at]
      else if model.is_gone(family.coats[coat], winters[at].year) { "Gone" } else { "Attic" }
  })

  var turns = List<Text>()
  for at in start..=last {
    if at < last and places[at + 1] == places[at] { continue }
    until = if at > start { " to {label_of(winters[at].year)}" } else { "" }
    turns.push("{places[at]} {label_of(winters[start].year)}{until}")
    start = at + 1
  }

  turns
}

fn expected_service(coat: Size, family: Family, winters: [Shown]) -> Text {
  wearers = winters.filter_map(winter => wearer_of(coat, family, winter.outfits))
  if wearers.is_empty() { return unworn_line(family.children, family.coats[coat]) }
  cousins = Set.of(wearers).size.with_noun("cousin", "cousins")
  "Could serve {wearers.size.with_noun("winter", "winters")}, on {cousins}"
}

fn expect_true_cards_and_journeys(tab: BrowserTab, family: Family, winters: [Shown]) {
  for at, coat in family.coats {
    expect tab.texts(css(".coat-card:nth-child({at + 1}) .turns li"))
      == expected_turns(at, family, winters)
    expect notes_on(tab, at + 1)
      == coat.notes.map(note => "{note_text(note.whereabouts, family)} {label_of(note.winter)}")
    expect tab.texts(css(".service"))[at] == expected_service(at, family, winters)
    served = winters.count(winter => winter.outfits.has(some(at)))
    expect tab.texts(css(".legend li"))[at] == "{coat.name} {served.with_noun("winter", "winters")}"
  }

  for winter in winters {
    column = "[aria-label='Visit winter {label_of(winter.year)}']"
    var titles = List<Text>()
    for at, child in family.children {
      if model.heights_in(child, winter.year) is none { continue }
      outfit = if winter.outfits[at] is some(coat) { family.coats[coat].name } else { "no coat" }
      titles.push("{column} [title='{child.profile.name}: {outfit}']")
    }

    for coat in family.coats {
      for note in coat.notes.filter(note => note.winter == winter.year) {
        titles.push(
          "{column} .note-mark[title='{coat.name}: {note_text(note.whereabouts, family)}']"
        )
      }
    }

    expect tab.count(css("{column} [title]")) == titles.size
    expect titles.is_empty() or tab.count(css(titles.join(", "))) == titles.size
  }
}

test "each winter shows a best matching, and all that's said about it is true" {
  set_time_limit(120s)
  expect_true_page(drawn_family(u32(each(0..page_seeds))))
}

test "so does each winter of a family that has notes" {
  set_time_limit(120s)
  seed = u32(each(0..page_seeds))
  expect_true_page(with_notes(drawn_family(seed), seed))
}

fn expect_true_page(family: Family) {
  tab = open_with(family)
  winters = read_winters(tab, family)
  expect_best_matchings(family, winters)
  expect_true_words(family, winters)
  expect_true_cards_and_journeys(tab, family, winters)
}
