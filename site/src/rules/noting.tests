import random
import ./drawn { crowded_family, drawn_whereabouts, with_notes }
import ./model

fn picks_in(plan: Plan, winter: Year) -> List<Size?> {
  plan.winters[plan.position_of(winter)].picks
}

test "the guess is gone, the owner or the attic, whatever that winter's own note says" (seed: u32) {
  plan = Plan(with_notes(crowded_family(seed), seed), 2027)
  for at, winter in plan.winters {
    earlier = plan.winters[..at].map(it => it.picks)
    for position, each_coat in plan.coats {
      if each_coat.first_winter > winter.year { continue }
      unnoted = each_coat.noted(winter.year, none)
      expected: Whereabouts = match model.news_of(unnoted, position, winter.year, earlier) {
        :noted(said, _) => said
        :given(some(id)) => :with_cousin(id)
        :worn(child) => :with_cousin(plan.children[child].id)
        :given(none) | :rested => :attic
      }

      expect guess_for(plan, position, at) == expected
    }
  }
}

// A claim doesn't reach the JavaScript, which this can check with `--js`.
test "saving any of a winter's guesses changes nobody's coat in it, winter after winter" (
  seed: u32,
) {
  var rng = random.new(seed), family = with_notes(crowded_family(seed), seed)
  for winter in 2022..=2027 {
    before = Plan(family, 2027)
    if winter < before.first_year() { continue }
    var rows = List<Noting>()
    for at, coat in before.coats {
      if coat.first_winter > winter or coat.note_for(winter) is not none { continue }
      guess = guess_for(before, at, before.position_of(winter))
      if rng.below(4) > 0 { rows.push(Noting { coat: coat.id, whereabouts: guess }) }
    }

    seen = copy family
    note_as_seen(edit family, seen, winter, rows)
    expect (winter, picks_in(Plan(family, 2027), winter)) == (winter, picks_in(before, winter))
  }
}

test "a note leaves a coat old just if it names the cousin whose old coat it already was" (
  seed: u32,
) {
  var rng = random.new(seed)
  family = with_notes(crowded_family(seed), seed)
  plan = Plan(family, 2027)
  winter = plan.winters[rng.below(plan.position_of(2027) + 1)].year
  earlier = plan.winters[..plan.position_of(winter)].map(it => it.picks)
  for at, coat in family.coats {
    if coat.first_winter > winter { continue }
    old_owner = match model.news_of(coat.noted(winter, none), at, winter, earlier) {
      :worn(child) => some(plan.children[child].id)
      :noted(:with_cousin(id), true) => some(id)
      else => none
    }

    whereabouts = drawn_whereabouts(edit rng, family)
    var noted = copy family
    note_as_seen(edit noted, family, winter, [Noting { coat: coat.id, whereabouts }])
    is_old = whereabouts is :with_cousin(id) and id == old_owner
    expect noted.coats[at] == coat.noted(winter, whereabouts, is_old: is_old)
  }
}
