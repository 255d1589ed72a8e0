// Warnings that what's on the page isn't what's saved in the browser.
import ../state

pub view SavingWarning(on.replace) {
  if state.is_unreadable {
    <div class="alert warning saving" role="alert">
      <p>
        // A replacement that couldn't be saved stays on the page, and may be an empty library.
        shown = if state.has_failed_to_save { "" } else { ", so this is the sample library" }
        <strong>"What was saved here couldn't be read{shown}. "</strong>
        "Nothing that you do now will be kept. To save again, replace what's there and start over."
        if state.has_failed_to_save { " Replacing it failed, so the storage may be full." }
      </p>
      <button class="small" on.click={state.download_saved_text()}>
        "Download what was saved"
      </button>
      <button class="small" on.click={on.replace()}>"Replace it"</button>
    </div>
  } else if state.has_unsaved_changes {
    <div class="alert danger saving" role="alert">
      <p>
        <strong>"Your latest changes aren't saved. "</strong>
        "They'll be lost when this page is closed. "
        "The browser's storage may be full or turned off, or another tab may have saved since."
      </p>
      <button class="small" on.click={state.save_again()}>"Try saving again"</button>
    </div>
  }
}
