import icons { Icon }
import ./rules/length { Unit }
import ./state/saved
import ./state/unread
import ./state/whole_family
import ./unread_warning { UnreadWarning }

pub view Masthead() {
  <header class="masthead" id="top">
    <hgroup>
      <h1>"The Coat and Five Cousins"</h1>
      <p>
        "Who’ll fit which coat, winter after winter."
        if whole_family.is_made_up { " This family is made up." }
      </p>
    </hgroup>
    <div class="row tools">
      <UndoButtons/>
      <UnitButtons/>
      if whole_family.is_made_up {
        <button class="primary" on.click={whole_family.start_afresh()}>
          "Start my own family"
        </button>
      }
    </div>
  </header>
  if unread.is_waiting { <UnreadWarning/> }
}

view UndoButtons() {
  <button
    class="ghost icon"
    aria-label="Undo the last change"
    data-tip="Undo"
    disabled={not saved.can_undo}
    on.click={saved.undo_last()}
  >
    <Icon name={icons.undo_2}/>
  </button>
  <button
    class="ghost icon"
    aria-label="Redo"
    data-tip="Redo"
    disabled={not saved.can_redo}
    on.click={saved.redo_last()}
  >
    <Icon name={icons.redo_2}/>
  </button>
}

view UnitButtons() {
  <div class="segmented" role="group" aria-label="Unit">
    for unit in Unit.all {
      <button
        aria-label={unit.label}
        aria-pressed={saved.unit == unit}
        on.click={saved.set_unit(unit)}
      >
        {unit.symbol}
      </button>
    }
  </div>
}
