// Opens the link in the page's address, and warns the reader if they may not see what was sent.

import browser
import router
import ../rules/invent
import ../rules/link { Link }
import ../rules/plan { Plan }
import ../rules/population { Population }
import ../rules/retest
import ../wording
import ./hunt
import ./saving
import ./shown

// What the reader has to be told about the last link that they opened.
pub var warning: Text? = none

// A link may come with the page, or be pasted into a tab that has it open.
task follow_link {
  restart on router.url

  // The router leaves out a "#" that has nothing after it, but a link may have been cut there.
  if not window.location.href.contains("#") { return }
  open_link(router.fragment())

  // Otherwise a reload would open it again.
  router.replace(Href.on_this_site(router.url.cut('#').0) else "/")
  if @warning is not none { reveal_warning() }
}

// The scroll is put back just after a link is pasted in, so this waits until that's over.
action reveal_warning() {
  restart if running

  await next_draw()
  _ = await Window.next_frame()
  Window.scroll_into_view("link-warning")
}

fn open_link(text: Str) {
  link = Link.read(text) else {
    @warning = "This link couldn't be read."
    return
  }

  var sent: Plan? = none
  if not link.planned.is_empty() {
    first = Population.of(invent.visitors(link.run.experiment, link.run.number))
    sent = retest.carry_out(link.planned, link.run, first).to_save()
  }

  hunt.stop()
  saving.save(:receive(link, sent))
  @warning = wording.differences_from(link, shown.ledger)
}
