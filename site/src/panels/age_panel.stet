// The cousins at the chosen age, from the tallest down.
import locale
import ../art/figure { Portrait }
import ../rules/child { Child }
import ../rules/growth { Reading, reading_on }
import ../state/playhead
import ../state/saved

pub view AgePanel() {
  age = playhead.age

  <section class="ages" aria-label="The chosen age">
    <h2>
      if age == 0 { "Everyone at birth" } else { "Everyone at {age}" }
    </h2>
    <p>"On their birthdays, from the tallest down."</p>
    <ol>
      for child in saved.plan.children.sorted_by(child => -reading_at(child, age).height()) {
        reading = reading_at(child, age)
        <li>
          <Portrait look={child.profile.look}/>
          <div>
            <strong>{child.profile.name}</strong>
            <small>{locale.date(child.birthday(age))}</small>
          </div>
          <div class="reading">
            if reading is :measured(_) {
              <b>{reading.text(saved.unit)}</b>
              <small>"measured"</small>
            } else {
              <span class="estimate">{reading.text(saved.unit)}</span>
              <small>"estimated"</small>
            }
          </div>
        </li>
      }
    </ol>
  </section>
}

fn reading_at(child: Child, age: Int) -> Reading {
  reading_on(child, child.birthday(age).day_number())
}
