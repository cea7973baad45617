import icons { Icon }

// On a phone there's room for only the icon.
pub view Replay(on.press) {
  <button class="small" aria-label="Hear it again" on.click={on.press()}>
    <Icon name={icons.volume_2}/>
    <span class="wide-only">"Hear it again"</span>
  </button>
}
