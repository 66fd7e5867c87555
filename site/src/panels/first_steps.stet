// What to do next, for a family that has no cousins or no coats yet.
import ../state/editing
import ../state/saved

pub view Welcome() {
  <section class="welcome">
    <h2>"An empty doorframe"</h2>
    <ol>
      <li>"Add each cousin, with their birthday."</li>
      <li>"Copy in the heights from your own doorframe. One each is enough to start."</li>
      <li>"List the coats, with the heights that each fits."</li>
    </ol>
    <button class="primary" on.click={editing.open(:cousin(none))}>"Add the first cousin"</button>
  </section>
}

pub view NextSteps() {
  if not saved.family.coats.is_empty() { return }
  <div class="row next-steps">
    <button on.click={editing.open(:cousin(none))}>"Add another cousin"</button>
    <button class="primary" on.click={editing.open(:new_coat(none))}>"Add the first coat"</button>
  </div>
}
