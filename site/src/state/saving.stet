// Keeps the notebook in the browser's storage, and in step with other tabs.

import storage
import ../rules/experiments { Experiment }
import ../rules/notebook { Change, Notebook }
import ./hunt

live saved = storage.slot("notebook", Notebook(), on.outside_change: follow_other_tab())

pub live notebook = @saved.value

// The browser has no lock on its storage, so another tab may save over this one's newest slices, a
// retest or a link. They're put back from this copy.
var last_written = Notebook()

live all_plans = Experiment.all.flat_map(experiment => @saved.value.plans(experiment))

// The copy follows the saved retests, whichever tab started them. So if two were started at once,
// the tab whose plan was saved over forgets it, and can't bring it back later.
task remember_retests {
  run while not @all_plans.is_empty()
  restart on @all_plans

  @last_written = merged()
}

fn merged() -> Notebook {
  var latest = copy @saved.value
  latest.merge(@last_written)
  latest
}

// Saving makes the notebook readable again, but doesn't bring back what it had.
pub var has_lost_lists = false

task notice_lost_lists {
  run while @saved.is_unreadable

  @has_lost_lists = true
}

// The claim in app.stet makes this the only way to write to the browser's storage.
pub fn change_notebook(change: Change) {
  claim Notebook.apply(_, change) called

  written = @last_written
  @saved.change(latest => {
    latest.merge(written)
    latest.apply(change)
  })

  @last_written = @saved.value
}

fn follow_other_tab() {
  hunt.stop()

  // A newer version of the page may have saved it, and the two would undo each other without end.
  if @saved.is_unreadable { return }

  if merged() != @saved.value { change_notebook(:stay) }
}
