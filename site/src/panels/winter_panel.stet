// The chosen winter in words: who wears what, and what's resting.
import ../art/figure { Portrait }
import ../rules/child { Child }
import ../rules/plan { Plan }
import ../rules/season
import ../rules/story { Lack }
import ../rules/winter { Span, Winter }
import ../state/editing { Wish }
import ../state/playhead
import ../state/saved
import ../words
import ./coat_button { CoatButton }

live winter = saved.plan.winters[playhead.position]

pub view WinterPanel() {
  <section class="winter" aria-label="The chosen winter">
    <header>
      <h2>"Winter {season.label(@winter.year)}"</h2>
      if @winter.year == saved.this_winter {
        <span class="badge primary">"This winter"</span>
      } else {
        <button class="link" on.click={playhead.go_to_year(saved.this_winter)}>
          "Back to now"
        </button>
      }
    </header>
    <div class="lead">
      <p class="summary" role="status">{summary(@winter)}</p>
      if @winter.year <= saved.this_winter {
        <button class="small" on.click={editing.open(:notes(@winter.year))}>
          "Where are the coats?"
        </button>
      }
    </div>
    <ul class="wearers">
      for at, child in saved.plan.children {
        need = @winter.needs[at] else continue
        <Wearer child={child} at={at} need={need}/>
      }
    </ul>
    <Resting/>
  </section>
}

view Wearer(child: Child, at: Size, need: Span) {
  <li>
    <Portrait look={child.profile.look}/>
    <div class="who">
      <strong>{child.profile.name}</strong>
      <small class="estimate">{saved.unit.rough_range(need.low, need.high)}</small>
    </div>
    if @winter.picks[at] is some(coat) {
      <CoatButton
        coat={saved.plan.coats[coat]}
        note={origin(saved.plan, coat, child, playhead.position)}
      />
    } else if story.lack_of(saved.plan, at, playhead.position) is some(lack) {
      <div class="cold">
        <button
          class="link"
          aria-label="Add a coat for {child.profile.name}"
          on.click={editing.open(:new_coat(Wish { child_id: child.id, year: @winter.year, need }))}
        >
          "Needs a coat…"
        </button>
        <small>{why_cold(lack)}</small>
      </div>
    }
  </li>
}

view Resting() {
  (plan, now) = (saved.plan, playhead.position)
  resting = List
    .filled_by(plan.coats.size, coat => coat)
    .filter(coat => story.place_of(plan, coat, now) == :attic)

  if resting.is_empty() { return }
  <h3>"In the attic"</h3>
  <ul class="resting">
    for coat in resting key plan.coats[coat].id {
      <li><CoatButton coat={plan.coats[coat]} note={prospect(plan, coat, now)}/></li>
    }
  </ul>
}

fn summary(winter: Winter) -> Text {
  children = winter.needs.count(need => need is not none)
  clothed = winter.picks.count(pick => pick is not none)
  match (clothed, children) {
    (_, 0) => "Nobody needs a child’s coat this winter."
    (0, _) => "Nobody has a coat."
    _ if clothed == children => "Everyone has a coat."
    (1, _) => "1 of {children} cousins has a coat."
    _ => "{clothed} of {children} cousins have a coat."
  }
}

fn origin(plan: Plan, coat: Size, wearer: Child, at: Size) -> Text {
  if story.standing_note(plan, coat, at) is some(noted) {
    :with_cousin(id) = noted else return "from the attic"
    return if id == wearer.id { "kept on" } else { "from {words.name_of(id, saved.family)}" }
  }

  before = story.place_before(plan, coat, at)
  if before == story.place_of(plan, coat, at) { return "kept on" }
  match before {
    :not_yet => "new this winter"
    :attic | :gone => "from the attic"
    :worn(child) => "from {plan.children[child].profile.name}"
  }
}

table why_cold(lack: Lack) -> Str {
  :all_taken => "all that fit are taken"
  :none_fits => "none fits all winter"
}

fn prospect(plan: Plan, coat: Size, at: Size) -> Text {
  if story.standing_note(plan, coat, at) is some(:with_cousin(id)) {
    return "with {words.name_of(id, saved.family)}"
  }

  (year, child) = story.next_wearer(plan, coat, at) else return "no more turns"
  "{plan.children[child].profile.name} in {season.label(year)}"
}
