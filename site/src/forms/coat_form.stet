import unicode
import widgets/dialog
import ../art/coat_shape { CoatIcon }
import ../rules/coat { Coat }
import ../rules/family { Change }
import ../rules/length { Height, Unit }
import ../rules/looks { Color, Cut, fresh_color }
import ../rules/season { Year }
import ../state/editing { Wish }
import ../state/refusals { refuse }
import ../state/saved
import ./problem_note { ProblemNote }
import ./swatches { ColorField }
import ./typing { likely_height }

// What's in the fields. The unit is the one that the form opened in.
data Draft {
  name: Text = "",
  low: Text = "",
  high: Text = "",
  first_winter: Year,
  first_owner: Int? = none,
  color: Color,
  cut: Cut = :duffle,
  unit: Unit,
}

// It edits `coat`, or else adds one, which starts from `wish` if there is one.
pub view CoatForm(coat: Coat? = none, wish: Wish? = none) {
  var draft = if coat is some(known) { draft_of(known) } else { fresh_draft(wish) }

  title = if coat is none { "Add a coat" } else { "Edit a coat" }

  <dialog.AlertDialog aria-label={title} on.close={editing.close()}>
    <form on.submit={editing.submit(() => save(@draft, coat))}>
      <header class="form-title">
        <CoatIcon cut={@draft.cut} color={@draft.color}/> <h2>{title}</h2>
      </header>
      <LookFields draft={edit @draft}/>
      <FitFields draft={edit @draft}/>
      <OwnerFields draft={edit @draft}/>
      <ProblemNote/>
      <footer>
        if coat is some(known) {
          <button type="button" class="ghost danger remove" on.click={remove(known)}>
            "Remove"
          </button>
        }
        <button type="button" on.click={editing.close()}>"Cancel"</button>
        <button class="primary">"Save"</button>
      </footer>
    </form>
  </dialog.AlertDialog>
}

view LookFields(edit draft: Draft) {
  <div class="pair">
    <label>
      "Name"
      <input
        autofocus
        maxlength="40"
        autocomplete="off"
        placeholder={plain_name(@draft)}
        value={edit @draft.name}
      />
    </label>
    <label>
      "Style"
      <select value={edit @draft.cut}>
        for choice in Cut.all { <option value={choice.name}>{choice.label}</option> }
      </select>
    </label>
  </div>
  <ColorField legend="Color" color={edit @draft.color}/>
}

view FitFields(edit draft: Draft) {
  <div>
    <div class="pair">
      <label>
        "Fits from ({@draft.unit.symbol})"
        <input inputmode="decimal" autocomplete="off" value={edit @draft.low}/>
      </label>
      <label>
        "Fits up to ({@draft.unit.symbol})"
        <input inputmode="decimal" autocomplete="off" value={edit @draft.high}/>
      </label>
    </div>
    <small class="muted hint">"The child’s height, from rolled-up sleeves to bare wrists."</small>
  </div>
}

view OwnerFields(edit draft: Draft) {
  // The choices reach back to the eldest's first winter, and include the coat's own.
  var first = min(saved.plan.first_year(), @draft.first_winter)
  var last = max(saved.this_winter + 18, @draft.first_winter)

  <div class="pair">
    <label>
      "First winter"
      <select value={edit @draft.first_winter}>
        for year in @first..=@last { <option value="{year}">{season.label(year)}</option> }
      </select>
    </label>
    <label>
      "Who has it then"
      <select value={edit @draft.first_owner}>
        <option value="">"Whoever it fits"</option>
        for child in editing.seen.eldest_first() {
          <option value="{child.id}">{child.profile.name}</option>
        }
      </select>
    </label>
  </div>
}

fn draft_of(coat: Coat) -> Draft {
  Draft {
    name: coat.name,
    low: saved.unit.exact_number(coat.low),
    high: saved.unit.exact_number(coat.high),
    first_winter: coat.first_winter,
    first_owner: coat.first_owner,
    color: coat.color,
    cut: coat.cut,
    unit: saved.unit,
  }
}

fn fresh_draft(wish: Wish?) -> Draft {
  color = fresh_color(saved.family.coats.map(coat => coat.color))
  blank = Draft { first_winter: saved.this_winter, color, unit: saved.unit }
  wanted = wish else return blank
  (low, high) = saved.unit.with_room_to_grow(wanted.need.low, wanted.need.high)
  Draft {
    ..blank,
    low: "{low}",
    high: "{high}",
    first_winter: wanted.year,
    first_owner: wanted.child_id,
  }
}

fn plain_name(draft: Draft) -> Text { "{draft.color.label} {draft.cut.name}" }

fn save(draft: Draft, known: Coat?) {
  low = limit_of(draft.low, known?.low, draft.unit, "The height that it fits from")
  high = limit_of(draft.high, known?.high, draft.unit, "The height that it fits up to")
  if low >= high {
    refuse("It has to fit up to a greater height than it fits from.")
  }

  name = unicode.trim(draft.name)
  coat = Coat {
    id: known?.id else 0,
    name: if name.is_empty() { plain_name(draft) } else { name },
    low,
    high,
    first_winter: draft.first_winter,
    first_owner: draft.first_owner,
    color: draft.color,
    cut: draft.cut,
    notes: [],  // The family keeps those that it has.
  }

  change: Change = if known is none { :add_coat(coat) } else { :edit_coat(coat) }
  editing.save(change)
}

// A limit that was entered in the other unit is rounded in its field, so it's kept unless retyped.
fn limit_of(typed: Str, known: Height?, unit: Unit, what: Str) -> Height {
  if known is some(height) and typed == unit.exact_number(height) { return height }
  likely_height(typed, unit, what)
}

fn remove(coat: Coat) {
  editing.close()
  editing.remove(:remove_coat(coat.id), "Removed {coat.name}.")
}
