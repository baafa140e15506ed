// Says why every house has started afresh.
import icons { Icon }
import ./estate

pub view Notice() {
  // This outlasts the button, so it takes over the focus.
  <div class="notice" tabindex="-1">
    if estate.has_lost_save { <Unreadable/> }
  </div>
}

view Unreadable() {
  var is_dismissed = false

  if not @is_dismissed {
    <div class="message">
      <p role="alert">"Your saved dates couldn't be read, so every house starts afresh."</p>
      <button class="ghost icon" aria-label="Dismiss" on.click={@is_dismissed = true}>
        <Icon name={icons.x}/>
      </button>
    </div>
  }
}
