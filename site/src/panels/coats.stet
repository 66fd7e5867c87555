// A card for each coat, with the turns that it could take and its notes.
import icons { Icon }
import ../art/coat_shape { CoatIcon }
import ../rules/coat { Coat }
import ../rules/note { Note, Noting }
import ../rules/plan { Plan }
import ../rules/request { Request }
import ../rules/season { Year }
import ../rules/story { Turn }
import ../state/editing
import ../state/refusals { remove_or_say_why }
import ../state/saved
import ../words

pub view Coats() {
  <section class="sheet chapter">
    <header>
      <hgroup>
        <h2>"The coats"</h2>
        <p>
          "Each winter they clothe as many cousins as they can, and otherwise stay with their owners."
        </p>
      </hgroup>
      <button on.click={editing.open(:new_coat(none))}>
        <Icon name={icons.plus}/> "Add a coat"
      </button>
    </header>
    if saved.plan.coats.is_empty() { <p class="muted">"The attic is empty so far."</p> }
    <ul class="tiles coats" tabindex="-1">
      for at, coat in saved.plan.coats { <CoatCard coat={coat} at={at}/> }
    </ul>
  </section>
}

view CoatCard(coat: Coat, at: Size) {
  <li class="coat-card">
    <header>
      <CoatIcon cut={coat.cut} color={coat.color}/>
      <div>
        <h3>{coat.name}</h3>
        <small>"Fits {saved.unit.exact_range(coat.low, coat.high)}"</small>
      </div>
      <button
        class="small ghost edit"
        aria-label="Edit {coat.name}"
        on.click={editing.open(:coat(coat))}
      >
        "Edit"
      </button>
    </header>
    <p class="service">{service(saved.plan, at)}</p>
    <ol class="turns" style.border-color={coat.color.paint}>
      for turn in story.turns_of(saved.plan, at) key turn.first {
        <li class.rest={turn.place is :attic | :gone}>
          <span>{holder(saved.plan, turn)}</span>
          " "
          <small>{span_of(turn)}</small>
        </li>
      }
    </ol>
    if not coat.notes.is_empty() {
      <ol class="notes" aria-label="Notes on {coat.name}">
        for note in coat.notes { <NoteLine coat={coat} note={note}/> }
      </ol>
    }
  </li>
}

view NoteLine(coat: Coat, note: Note) {
  which = "the note on {coat.name} for {season.label(note.winter)}"
  removal = Request.notes(note.winter, [Noting { coat: coat.id, whereabouts: none }])

  <li>
    <strong>{words.whereabouts(note.whereabouts, saved.family)}</strong>
    " "
    <small>{season.label(note.winter)}</small>
    <button
      class="ghost icon small"
      aria-label="Remove {which}"
      on.click={remove_or_say_why(removal, saved.family, "Removed {which}.")}
    >
      <Icon name={icons.x}/>
    </button>
  </li>
}

fn service(plan: Plan, coat: Size) -> Text {
  winters = story.winters_served(plan, coat)
  if winters == 0 { return why_unworn(plan, coat) }
  wearers = story.wearer_count(plan, coat).with_noun("cousin", "cousins")
  "Could serve {winters.with_noun("winter", "winters")}, on {wearers}"
}

fn why_unworn(plan: Plan, coat: Size) -> Text {
  if plan.coats[coat].is_gone(plan.last_year()) { return "Nobody wears it before it’s gone." }
  if story.fits_anyone(plan, coat) {
    return "It stays in the attic as a spare. Whoever it fits has another coat."
  }

  from = season.label(at_hand_since(plan.coats[coat]))
  "It stays in the attic. From {from} on, it fits no child for a whole winter."
}

// A coat that has come back may have fitted somebody while it was gone.
fn at_hand_since(coat: Coat) -> Year {
  coat.notes.last_where(note => coat.is_gone(note.winter - 1))?.winter else coat.first_winter
}

fn holder(plan: Plan, turn: Turn) -> Text {
  if turn.place is :worn(child) { return plan.children[child].profile.name }
  if turn.place == :gone { "Gone" } else { "Attic" }
}

fn span_of(turn: Turn) -> Text {
  first = season.label(turn.first)
  if turn.first == turn.last { first } else { "{first} to {season.label(turn.last)}" }
}
