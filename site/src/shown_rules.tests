// The proofs stop at the source. These tests read the page itself, which runs as JavaScript, and
// hold what it shows to a plain model of the rules.
import test_tabs { BrowserTab, css }
import ./page_helpers { open_with }
import ./rules/child { Child }
import ./rules/coat { Coat }
import ./rules/drawn { drawn_family, page_seeds }
import ./rules/family { Family }
import ./rules/model { Choices, Outfits }

with test_tabs

// What the page says of one winter. `outfits` is read from its rows, and follows the family's
// order.
data Shown { year: Int, summary: List<Text>, rows: List<Text>, attic: List<Text>, outfits: Outfits }

fn read_winters(tab: BrowserTab, family: Family) -> List<Shown> {
  tab.texts(css(".column .year")).map(label => {
    year = label[..4].to_int() else panic("not a winter")
    tab.type("Winter", "{year}")
    rows = tab.texts(css(".wearers li"))
    Shown {
      year,
      summary: tab.texts(css(".winter h2, .winter .summary")),
      rows,
      attic: tab.texts(css(".resting li")),
      outfits: family.children.map(child => {
        row = try rows.first_where(row => row.starts_with(child.profile.name))
        family.coats.find_where(coat => row.contains(coat.name))
      }),
    }
  })
}

fn outfits_in(winters: [Shown], family: Family, year: Int) -> Outfits {
  winters.first_where(winter => winter.year == year)?.outfits else family.children.map(_ => none)
}

fn expect_best_matchings(family: Family, winters: [Shown]) {
  first = winters[0].year
  expect winters.map(winter => winter.year) == List.filled_by(winters.size, at => first + at)
  expect first <= 2027 < first + winters.size

  // This takes in the winters that the page leaves out, where it shows nobody in a coat.
  for year in 2000..2050 {
    choices = Choices(family.children, family.coats, year, outfits_in(winters, family, year - 1))
    expect (year, choices.merit_of(outfits_in(winters, family, year)))
      == (year, choices.best_merit())
  }
}

test "each coat that's shown fits, clothes as many as can be, and then stays with its owner" {
  set_time_limit(120s)
  family = drawn_family(u32(each(0..page_seeds)))
  winters = read_winters(open_with(family), family)
  expect_best_matchings(family, winters)
}
