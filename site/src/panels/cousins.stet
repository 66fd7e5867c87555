// A card for each cousin.
import icons { Icon }
import locale
import ../art/figure { Portrait }
import ../rules/child { Child }
import ../rules/growth { reading_on }
import ../state/editing
import ../state/saved
import ../words

pub view Cousins() {
  <section class="sheet chapter">
    <header>
      <hgroup>
        <h2>"The cousins"</h2>
        <p>"Each height that you add makes the estimates better."</p>
      </hgroup>
      <div class="row">
        if not saved.plan.children.is_empty() {
          <button on.click={editing.open(:visit)}>
            <Icon name={icons.ruler}/> "Measure everyone"
          </button>
        }
        <button on.click={editing.open(:cousin(none))}>
          <Icon name={icons.plus}/> "Add a cousin"
        </button>
      </div>
    </header>
    if saved.plan.children.is_empty() { <p class="muted">"Nobody has been added yet."</p> }
    <ul class="tiles" tabindex="-1">
      for child in saved.plan.children { <CousinCard child={child}/> }
    </ul>
  </section>
}

view CousinCard(child: Child) {
  (name, born) = (child.profile.name, child.profile.born)

  <li class="cousin-card">
    <header>
      <Portrait look={child.profile.look}/>
      <div>
        <h3>{name}</h3>
        <small>"{locale.date(born)} · {words.age_on(child, saved.today)}"</small>
      </div>
    </header>
    <LatestHeights child={child}/>
    <footer>
      <button class="small" aria-label="Heights of {name}" on.click={editing.open(:heights(child))}>
        <Icon name={icons.ruler}/>
        "Heights"
      </button>
      <button class="small ghost" aria-label="Edit {name}" on.click={editing.open(:cousin(child))}>
        "Edit"
      </button>
    </footer>
  </li>
}

view LatestHeights(child: Child) {
  today = reading_on(child, max(saved.today.day_number(), child.birth_day()))

  <div class="latest">
    if child.marks.last() is some(mark) {
      <p>
        <strong>{saved.unit.exact(mark.height)}</strong> " "
        <small>"on {locale.date(mark.date)}"</small>
      </p>
    } else {
      <p>"Not measured yet"</p>
    }
    if today is :estimated(_) {
      <p><span class="estimate">{today.text(saved.unit)}</span> " " <small>"today"</small></p>
    }
  </div>
}
