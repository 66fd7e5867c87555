import ../state/editing
import ./coat_form { CoatForm }
import ./cousin_form { CousinForm }
import ./heights_form { HeightsForm }
import ./notes_form { NotesForm }
import ./visit_form { VisitForm }

pub view OpenForm() {
  form = editing.form else return

  match form {
    :cousin(child) => <CousinForm key={child?.id else 0} child={child}/>
    :coat(coat) => <CoatForm key={coat.id} coat={coat}/>
    :new_coat(wish) => <CoatForm key={wish} wish={wish}/>
    :heights(child) => <HeightsForm key={child.id} child={child}/>
    :visit => <VisitForm/>
    :notes(year) => <NotesForm key={year} year={year}/>
  }
}
