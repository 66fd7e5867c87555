// Where a form says why it was refused. `editing.attempt` scrolls to it by its id.
import ../state/editing

// A form that has something more pressing to say gives it as `instead`.
pub view ProblemNote(instead: Text? = none) {
  if (instead else editing.problem) is some(message) {
    <p id="problem" class="alert danger" role="alert">{message}</p>
  }
}
