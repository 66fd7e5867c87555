import icons { Icon }
import ./state/saved

pub view Masthead() {
  <header class="masthead">
    <hgroup>
      <h1>"The Coat and Five Cousins"</h1>
      <p>"Who’ll fit which coat, winter after winter."</p>
    </hgroup>
    <div class="row tools">
      <button
        class="ghost icon"
        aria-label="Undo the last change"
        data-tip="Undo"
        disabled={not saved.can_undo}
        on.click={saved.undo_last()}
      >
        <Icon name={icons.undo_2}/>
      </button>
      <button
        class="ghost icon"
        aria-label="Redo"
        data-tip="Redo"
        disabled={not saved.can_redo}
        on.click={saved.redo_last()}
      >
        <Icon name={icons.redo_2}/>
      </button>
    </div>
  </header>
}
