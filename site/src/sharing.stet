// Copies a link to her plan.
import browser
import widgets/dialog
import widgets/toasts
import ./link { Plan }
import ./notebook

// The clipboard is behind a port, so that a test can have the browser refuse.
pub port Copier {
  write(text: Str) within 1m -> copied | refused
}

pub data BrowserCopier {}

pub BrowserCopier is Copier {
  fn write(self, text: Str) -> Copier.write {
    if await Clipboard.write(text) { :copied } else { :refused }
  }
}

pub view CopyLink() {
  var uncopied: Text? = none

  action copy_link() {
    skip if running

    (address, _) = window.location.href.cut('#')
    plan = Plan { entered: notebook.entered, shown_in: notebook.shown_in }
    whole = "{address}#{plan.text()}"
    if await Copier.write(whole) is :copied {
      toasts.show("Link copied.")
    } else {
      @uncopied = whole
    }
  }

  <button class="ghost small" on.click={copy_link()}>"Copy a link"</button>
  if @uncopied is some(whole) {
    <dialog.Dialog aria-label="Copy the link by hand" on.close={@uncopied = none}>
      <form on.submit={@uncopied = none}>
        <label>
          "This browser wouldn't copy the link, so copy it from here."
          <textarea readonly autofocus value={whole} on.mount={element.select()}></textarea>
        </label>
        <footer><button>"Done"</button></footer>
      </form>
    </dialog.Dialog>
  }
}
