import ../state/editing
import ./cousin_form { CousinForm }

pub view OpenForm() {
  form = editing.form else return

  match form {
    :cousin(child) => <CousinForm key={child?.id else 0} child={child}/>
  }
}
