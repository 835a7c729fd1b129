// A bar along the top of the screen, for as long as anything is unsaved.
import icons { Icon }
import ../reader

pub view SaveWarning() {
  if reader.is_unsaved {
    <p id="save-warning" role="alert">
      <Icon name={icons.triangle_alert}/>
      "Your changes couldn't be saved on this device. Closing the page would lose them."
    </p>
  }
}
