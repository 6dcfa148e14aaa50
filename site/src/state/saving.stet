// Keeps the notebook in the browser's storage, and in step with other tabs.
//
// That storage has no lock, so a tab may save over work that it hasn't heard of. Tabs settle like
// this:
//
// 1. Each keeps its own copy of what it last saved, and every save merges that copy into the newest
//    saved notebook. So no tab loses a slice or a retest while it's open.
// 2. A tab that hears another's save stops hunting, and shows what was saved. If that lacks
//    anything of its own, it saves again to put that back.
// 3. A merge leaves a run's saved retest alone, and each tab's copy follows the saved retests. So
//    of two that start at once, the one that was saved last stays, and the other never comes back.
// 4. The notebook counts the links that have been opened. A merge goes to the run and slice of the
//    side that has counted more, and a hunt's step is refused once the count has moved. So a link
//    wins over a hunt, whichever of them saves last.

import storage
import ../rules/experiments { Experiment }
import ../rules/notebook { Change, Notebook }
import ./hunt

live saved = storage.slot("notebook", Notebook(), on.outside_change: follow_other_tab())
var own_copy = Notebook()

pub live notebook = @saved.value

pub fn save(change: Change) { merge_and_save(change) }

// Takes in any saves that this tab didn't hear, and keeps it on the run that it has on show.
pub fn catch_up() { save(:open_run(@notebook.run)) }

// The claim in app.stet makes this the only way to write to the browser's storage.
fn merge_and_save(change: read Change?) {
  claim Notebook.merge called
  claim if change is some(asked) { Notebook.apply(_, asked) called }

  own = @own_copy
  @saved.change(newest => {
    newest.merge(own)
    if change is some(asked) { newest.apply(asked) }
  })

  @own_copy = @saved.value
}

fn merged() -> Notebook {
  var newest = copy @saved.value
  newest.merge(@own_copy)
  newest
}

fn follow_other_tab() {
  hunt.stop()

  // A newer version of the page may have saved it, and the two would undo each other without end.
  if @saved.is_unreadable { return }

  if merged() != @saved.value { merge_and_save(none) }
}

live all_plans = Experiment.all.flat_map(experiment => @saved.value.plans(experiment))

task follow_saved_retests {
  run while not @all_plans.is_empty()
  restart on @all_plans

  @own_copy = merged()
}

// Saving makes the notebook readable again, but doesn't bring back what it had.
pub var has_lost_lists = false

task notice_lost_lists {
  run while @saved.is_unreadable

  @has_lost_lists = true
}
