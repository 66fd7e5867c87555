import ../art/coat_shape { CoatIcon }
import ../rules/coat { Coat }
import ../state/following

// A coat's picture and name, which can be pressed to follow it.
pub view CoatButton(coat: Coat, note: Str) {
  <button
    class="plain coat-button"
    aria-pressed={following.is_followed(coat)}
    on.click={following.toggle(coat.id)}
  >
    <CoatIcon cut={coat.cut} color={coat.color}/>
    <span><span>{coat.name}</span> " " <small>{note}</small></span>
  </button>
}
