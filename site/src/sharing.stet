// Copies a link to her plan, and opens one that's in the address.
import browser
import router
import widgets/dialog
import widgets/toasts
import ./link { Plan }
import ./notebook
import ./undo

// The clipboard is behind a port, so that a test can have the browser refuse.
pub port Copier {
  write(text: Str) within 1m -> copied | refused
}

pub data BrowserCopier {}

pub BrowserCopier is Copier {
  fn write(self, text: Str) -> Copier.write {
    if await Clipboard.write(text) { :copied } else { :refused }
  }
}

task open_link {
  restart on router.url

  // router.fragment() is already decoded, so a "%26" in a value would split it.
  (address, some(fragment)) = router.url.cut('#') else return
  if not link.is_plan(fragment) { return }

  // In a background tab, the offer of Undo would run out before she saw it.
  while not Window.is_visible() { await Window.wait_for(["visibilitychange"]) }

  plan = link.read(fragment) catch bad {
    // A notice that's awaited goes when this task starts over, as it does if she mends the link.
    notice = "This link can't be opened: check {bad.name}."
    _ = await toasts.show_with_button(notice, "OK", kind: :error, duration: 0s)
    return
  }

  undo.open_plan(plan)

  // The router won't take an address that has a backslash, say, so that one keeps a bare "#".
  router.replace(Href.on_this_site(address) else "#")
}

pub view CopyLink() {
  var uncopied: Text? = none

  action copy_link() {
    skip if running

    (address, _) = window.location.href.cut('#')
    plan = Plan { entered: notebook.entered, shown_in: notebook.shown_in }
    whole = "{address}#{plan.text()}"
    if await Copier.write(whole) is :copied {
      toasts.show("Link copied.")
    } else {
      @uncopied = whole
    }
  }

  <button class="ghost small" on.click={copy_link()}>"Copy a link"</button>
  if @uncopied is some(whole) {
    <dialog.Dialog aria-label="Copy the link by hand" on.close={@uncopied = none}>
      <form on.submit={@uncopied = none}>
        <label>
          "This browser wouldn't copy the link, so copy it from here."
          <textarea readonly autofocus value={whole} on.mount={element.select()}></textarea>
        </label>
        <footer><button>"Done"</button></footer>
      </form>
    </dialog.Dialog>
  }
}
