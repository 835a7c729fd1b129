import ../rules/cast { Cast }
import ../rules/story { Page }
import ./picture { Picture }

// A picture from some other book than the open one, whose figures can't be tapped.
pub view Snapshot(page: Page, cast: Cast) {
  <span class="snapshot" inert><Picture page={page} cast={cast}/></span>
}
