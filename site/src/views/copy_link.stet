// Copies a link to the run as it is now, or shows one if the browser won't copy it.

import browser
import icons { Icon }
import router
import widgets/dialog
import widgets/toasts
import ../rules/link { Link }
import ../state/shown

// A test's browser never refuses to copy, so a test has to provide this.
pub port Copier {
  put(text: Str) within forever -> copied | refused
}

pub data BrowserCopier {}

pub BrowserCopier is Copier {
  fn put(self, text: Str) -> Copier.put {
    if await Clipboard.write(text) { :copied } else { :refused }
  }
}

pub view CopyLinkButton() {
  var uncopied: Text? = none

  action copy_link() {
    skip if running

    address = "{window.origin}{router.url.cut('?').0}#{Link.to(shown.run, shown.ledger).write()}"
    if await Copier.put(address) is :copied {
      toasts.show("Link copied.", kind: :success)
    } else {
      @uncopied = address
    }
  }

  <button class="small" on.click={copy_link()}><Icon name={icons.link}/>"Copy link"</button>
  if @uncopied is some(address) {
    <CopyByHand address={address} on.close={@uncopied = none}/>
  }
}

view CopyByHand(address: Str, on.close) {
  <dialog.Dialog aria-labelledby="uncopied" on.close={on.close()}>
    <div class="by-hand">
      <h2 id="uncopied">"This browser wouldn't copy the link"</h2>
      <label>
        "Copy it by hand"
        <textarea readonly autofocus value={address} on.mount={select_on_focus(element)}></textarea>
      </label>
      <button on.click={on.close()}>"Close"</button>
    </div>
  </dialog.Dialog>
}

fn select_on_focus(field: HTMLTextAreaElement) {
  field.select()
  field.on_focus(_ => field.select())
}
