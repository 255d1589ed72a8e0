// Warnings that what's on the page isn't what's saved in the browser.
import ../state

pub view SavingWarning() {
  if state.is_unreadable {
    <div class="alert warning saving" role="alert">
      <p>"What was saved here couldn't be read, so this is the sample library."</p>
    </div>
  } else if state.has_unsaved_changes {
    <div class="alert danger saving" role="alert">
      <p>
        <strong>"Your latest changes aren't saved. "</strong>
        "They'll be lost when this page is closed. "
        "The browser's storage may be full or turned off, or another tab may have saved since."
      </p>
      <button class="small" on.click={state.save_again()}>"Try saving again"</button>
    </div>
  }
}
