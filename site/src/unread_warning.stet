import icons { Icon }
import ./state/unread

pub view UnreadWarning() {
  <div class="alert warning unread" role="alert">
    <p>
      "What was saved in this browser couldn’t be read. Somebody may still be able to rescue it. If you saved a copy, open it at the foot of the page."
    </p>
    <div class="row">
      <button on.click={unread.download()}>
        <Icon name={icons.download}/> "Save what was there"
      </button>
      <button on.click={unread.discard()}>"Discard it"</button>
    </div>
  </div>
}
