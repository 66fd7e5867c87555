import time { Date }
import unicode
import widgets/dialog
import ../art/figure { Portrait }
import ../rules/child { Child, Profile }
import ../rules/family { Change }
import ../rules/looks { Hair, HairColor, Look, Skin, fresh_color }
import ../rules/typical { Chart }
import ../state/editing
import ../state/refusals { refuse }
import ../state/saved
import ./problem_note { ProblemNote }
import ./swatches { ColorField, Swatch }
import ./typing { past_day }

pub view CousinForm(child: Child?) {
  var name = child?.profile.name else ""
  var born: Date? = child?.profile.born
  var chart = child?.profile.chart else Chart.either
  var look = child?.profile.look else fresh_look()

  fn submit() {
    if not editing.attempt(() => save(child, @name, @born, @chart, @look)) { return }

    // A new cousin's heights are the next thing to enter.
    if child is none and saved.family.children.last() is some(added) {
      editing.open(:heights(added))
    } else {
      editing.close()
    }
  }

  title = if child is none { "Add a cousin" } else { "Edit a cousin" }

  <dialog.AlertDialog aria-label={title} on.close={editing.close()}>
    <form on.submit={submit()}>
      <header class="form-title"><Portrait look={@look}/> <h2>{title}</h2></header>
      <div class="pair">
        <label>
          "Name" <input autofocus maxlength="40" autocomplete="off" value={edit @name}/>
        </label>
        <label>"Birthday" <input type="date" value={edit @born}/></label>
      </div>
      <label>
        "Grows like"
        <select value={edit @chart}>
          for choice in Chart.all { <option value={choice.name}>{choice.label}</option> }
        </select>
        <small>"This picks the growth curve that their estimates follow."</small>
      </label>
      <LookFields look={edit @look}/>
      <ProblemNote/>
      <footer>
        if child is some(known) {
          <button type="button" class="ghost danger remove" on.click={remove(known)}>
            "Remove"
          </button>
        }
        <button type="button" on.click={editing.close()}>"Cancel"</button>
        <button class="primary">"Save"</button>
      </footer>
    </form>
  </dialog.AlertDialog>
}

view LookFields(edit look: Look) {
  <div class="trio">
    <label>
      "Hair"
      <select value={edit @look.hair}>
        for choice in Hair.all { <option value={choice.name}>{choice.label}</option> }
      </select>
    </label>
    <fieldset class="swatches">
      <legend>"Hair color"</legend>
      for choice in HairColor.all {
        <Swatch
          group="hair"
          label="{choice.label} hair"
          paint={choice.paint}
          is_chosen={@look.hair_color == choice}
          on.choose={@look.hair_color = choice}
        />
      }
    </fieldset>
    <fieldset class="swatches">
      <legend>"Skin"</legend>
      for choice in Skin.all {
        <Swatch
          group="skin"
          label="{choice.label} skin"
          paint={choice.paint}
          is_chosen={@look.skin == choice}
          on.choose={@look.skin = choice}
        />
      }
    </fieldset>
  </div>
  <ColorField legend="Shirt and pencil" color={edit @look.color}/>
}

fn fresh_look() -> Look {
  Look { color: fresh_color(saved.family.children.map(child => child.profile.look.color)) }
}

fn save(child: Child?, typed_name: Str, born: Date?, chart: Chart, look: Look) {
  name = unicode.trim(typed_name)
  if name.is_empty() { refuse("Give this cousin a name.") }
  profile = Profile { name, born: past_day(born, "The birthday"), chart, look }
  change: Change = if child is some(known) {
    :edit_child(known.id, profile)
  } else {
    :add_child(profile)
  }

  editing.save(change)
}

fn remove(child: Child) {
  editing.close()
  editing.remove(:remove_child(child.id), "Removed {child.profile.name}.")
}
