// The cross in the top corner of a dialog.
import icons { Icon }

pub view CloseButton(on.close) {
  <button class="ghost close" aria-label="Close" on.click={on.close()}>
    <Icon name={icons.x}/>
  </button>
}
