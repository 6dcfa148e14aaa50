// The page's state. The notebook is all that's stored, and the rest follows from it.

import browser
import router
import storage
import widgets/toasts
import ./rules/experiments { Experiment }
import ./rules/fading { Periods }
import ./rules/leads { next_lead }
import ./rules/invent
import ./rules/link { Link }
import ./rules/notebook { Change, Notebook, Run }
import ./rules/plan { Plan }
import ./rules/population { Population }
import ./rules/retest { Retest, fresh_number }
import ./rules/review { Review }
import ./rules/segments { Segment }
import ./rules/slice { Slice }
import ./wording

const hunting_pace = 450ms

live saved = storage.slot("notebook", Notebook(), on.outside_change: follow_other_tab())

// The browser has no lock on its storage, so another tab may save over this one's newest slices, a
// retest or a link. They're put back from this copy.
var last_written = Notebook()

live all_plans = Experiment.all.flat_map(experiment => @saved.value.plans(experiment))

// The copy follows the saved retests, whichever tab started them. So if two were started at once,
// the tab whose plan was saved over forgets it, and can't bring it back later.
task remember_retests {
  run while not @all_plans.is_empty()
  restart on @all_plans

  @last_written = merged()
}

fn merged() -> Notebook {
  var notebook = copy @saved.value
  notebook.merge(@last_written)
  notebook
}

// Saving makes the notebook readable again, but doesn't bring back what it had.
pub var has_lost_lists = false

task notice_lost_lists {
  run while @saved.is_unreadable

  @has_lost_lists = true
}

pub live run = @saved.value.run
pub live run_count = @saved.value.latest_run(@run.experiment).number
pub live ledger = @saved.value.ledger(@run)
pub live slice = @ledger.current()
pub live population = Population.of(invent.visitors(@run.experiment, @run.number))
pub live review = Review.of(@ledger, @population)
pub live finding = @review.findings[@ledger.position]
pub live days = @population.tally_by_day(@slice)
pub live periods = Periods.of(@population.tally_by_period(@slice))
pub live faded_lead = fading.faded_lead(@slice, @population)
pub live candidates = retest.candidates(@review)
pub live plan = @ledger.plan
pub live retested = @plan.map(it => carry_out(it.slices, @run, @population))
pub live experiment_plans = @saved.value.plans(@run.experiment)
pub live is_hunting = hunt.running

fn carry_out(planned: [Slice], run: Run, first: Population) -> Retest {
  Retest.of(planned, first, Population.of(invent.visitors(run.experiment, fresh_number(run))))
}

// The claim in app.stet makes this the only way to write to the browser's storage.
fn change_notebook(change: Change) {
  claim Notebook.apply(_, change) called

  written = @last_written
  @saved.change(notebook => {
    notebook.merge(written)
    notebook.apply(change)
  })

  @last_written = @saved.value
}

fn follow_other_tab() {
  hunt.stop()

  // A newer version of the page may have saved it, and the two would undo each other without end.
  if @saved.is_unreadable { return }

  if merged() != @saved.value { change_notebook(:stay) }
}

fn record(change: Change) {
  var lost = @review.winners(), shown = @run
  change_notebook(change)

  // A hunt's step may have found that another tab has opened a link to a different run.
  if @run != shown { return }

  standing = @review.winners()
  lost.retain(winner => not standing.has(winner))
  if not lost.is_empty() { toasts.show(wording.lost_wins(lost), kind: :warning) }
}

pub fn examine(chosen: Slice) {
  hunt.stop()
  record(:examine_slice(@run, chosen))
}

pub fn pick(segment: Segment, is_adding: Bool = false) {
  examine(if is_adding { @slice.toggling(segment) } else { @slice.clicking(segment) })
}

pub fn clear_filters() { examine(Slice.everyone()) }

pub fn revisit(position: Int) { examine(@ledger.slices[position]) }

pub fn open(chosen: Run) {
  hunt.stop()
  change_notebook(:open_run(chosen))
}

pub fn open_experiment(experiment: Experiment) {
  if experiment != @run.experiment { open(@saved.value.latest_run(experiment)) }
}

pub fn rerun() {
  hunt.stop()
  change_notebook(:rerun(@run.experiment))
}

pub fn start_retest(planned: [Slice]) {
  change_notebook(:retest(@run, carry_out(planned, @run, @population).to_save()))
  if @plan is some(kept) and kept.slices != planned {
    toasts.show("Another tab had already started this run's retest.", kind: :warning)
  }
}

// What the reader has to be told about the last link that they opened.
pub var link_warning: Text? = none

// A link may come with the page, or be pasted into a tab that has it open.
task follow_link {
  restart on router.url

  // The router leaves out a "#" that has nothing after it, but a link may have been cut there.
  if not window.location.href.contains("#") { return }
  open_link(router.fragment())

  // Otherwise a reload would open it again.
  router.replace(Href.on_this_site(router.url.cut('#').0) else "/")
  if @link_warning is not none { reveal_link_warning() }
}

// The scroll is put back just after a link is pasted in, so this waits until that's over.
action reveal_link_warning() {
  restart if running

  await next_draw()
  _ = await Window.next_frame()
  Window.scroll_into_view("link-warning")
}

fn open_link(text: Str) {
  link = Link.read(text) else {
    @link_warning = "This link couldn't be read."
    return
  }

  var sent: Plan? = none
  if not link.planned.is_empty() {
    first = Population.of(invent.visitors(link.run.experiment, link.run.number))
    sent = carry_out(link.planned, link.run, first).to_save()
  }

  hunt.stop()
  change_notebook(:receive(link, sent))
  @link_warning = wording.differences_from(link, @ledger)
}

pub fn stop_hunt() { hunt.stop() }

pub fn toggle_hunt() {
  if hunt.running { hunt.stop() } else { hunt() }
}

action hunt() {
  skip if running

  // This catches up with any link that the tab has missed, so that only a later one refuses a step.
  change_notebook(:open_run(@run))
  links_opened = @saved.value.links_opened

  while next_lead(@ledger) is some(lead) {
    record(:hunt(@run, lead, links_opened))
    if @finding.evidence.looks_like_a_win() { return }
    await sleep(hunting_pace)
  }

  toasts.show("The hunt has tried every device, country and month, and every pair of them.")
}
