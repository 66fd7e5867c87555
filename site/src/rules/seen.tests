import random
import ./drawn { crowded_family, with_notes }

fn picks_in(plan: Plan, winter: Year) -> List<Size?> {
  plan.winters[plan.position_of(winter)].picks
}

// A claim doesn't reach the JavaScript, which this can check with `--js`.
test "saving any of a winter's guesses changes nobody's coat in it, winter after winter" (
  seed: u32,
) {
  var rng = random.new(seed), family = with_notes(crowded_family(seed), seed)
  for winter in 2022..=2027 {
    before = Plan(family, 2027)
    if winter < before.first_year() { continue }
    var rows = List<Noting>()
    for at, coat in before.coats {
      if coat.first_winter > winter or coat.note_for(winter) is not none { continue }
      guess = story.guess_for(before, at, before.position_of(winter))
      if rng.below(4) > 0 { rows.push(Noting { coat: coat.id, whereabouts: guess }) }
    }

    seen = copy family
    apply_as_seen(edit family, seen, :set_notes(winter, rows))
    expect (winter, picks_in(Plan(family, 2027), winter)) == (winter, picks_in(before, winter))
  }
}
