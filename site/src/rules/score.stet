// Scores the verdicts against what the experiment really did.

import ./evidence { Evidence }
import ./experiments { Experiment }
import ./retest { Retest }
import ./review { Review }
import ./segments { Facet }

pub data Score { real: Int, mistaken: Int }

pub fn with_checks(review: Review, experiment: Experiment) -> Score {
  wins = review.findings.filter(finding => finding.verdict.has_winner())
  Score.of(wins.map(win => win.evidence), experiment)
}

pub fn without_checks(review: Review, experiment: Experiment) -> Score {
  wins = review.findings.filter(finding => finding.evidence.looks_like_a_win())
  Score.of(wins.map(win => win.evidence), experiment)
}

pub fn by_retest(retest: Retest, experiment: Experiment) -> Score {
  wins = retest.trials.filter(trial => trial.outcome is :confirmed(_, _))
  Score.of(wins.map(win => win.fresh), experiment)
}

fn Score.of(wins: [Evidence], experiment: Experiment) -> Score {
  real = wins.count(win => is_real(win, experiment))
  Score { real, mistaken: wins.size - real }
}

// No experiment's B does harm, and any that helps does so from the first day.
fn is_real(win: Evidence, experiment: Experiment) -> Bool {
  helped = Facet.device.segments().filter(device => experiment.lift(device, 0) > 0.0)
  win.tally.leader() == :b and helped.any(device => win.slice.keeps(device))
}
