// The rows of the list of slices, and of the retest.

import fields
import ./rules/estimate { Estimate }
import ./rules/holm { PValue, five_percent }
import ./rules/ledger { Ledger }
import ./rules/population { Population }
import ./rules/retest { Outcome, Retest }
import ./rules/review { Review, Verdict }
import ./rules/tally { Tally }
import ./wording

// The list sorts by verdict in the order of these cases.
pub type Rank = b_wins | a_wins | short_of_bar | unclear | withheld

table rank_of(verdict: Verdict) -> Rank {
  :wins(:b, _)  => :b_wins
  :wins(:a, _)  => :a_wins
  :short_of_bar => :short_of_bar
  :unclear      => :unclear
  :withheld(_)  => :withheld
}

// A slice that can't be tested has no p-values.
pub data Entry {
  position: Int,
  name: Text,
  difference: F64?,
  p_value: PValue?,
  adjusted: PValue?,
  verdict: Verdict,
  rank: Rank,
}

pub Entry is fields.Fields

pub fn entries(review: Review) -> List<Entry> {
  // Every slice has a row, with its own verdict and p-value.
  claim result.size == review.findings.size
  claim every position, entry in result {
    entry.position == position and entry.verdict == review.findings[position].verdict
  }

  claim every position, entry in result {
    if entry.verdict is :withheld(_) {
      entry.p_value is none and entry.adjusted is none
    } else {
      entry.p_value == review.correction.p_values.get(position)
        and entry.adjusted == holm.adjust(review.correction.p_values).get(position)
    }
  }

  adjusted = holm.adjust(review.correction.p_values)
  List.filled_by(review.findings.size, position => {
    finding = review.findings[position]
    is_tested = finding.verdict is not :withheld(_)
    Entry {
      position,
      name: wording.slice_name(finding.evidence.slice),
      difference: finding.evidence.estimate?.difference,
      p_value: if is_tested { review.correction.p_values[position] } else { none },
      adjusted: if is_tested { adjusted[position] } else { none },
      verdict: finding.verdict,
      rank: rank_of(finding.verdict),
    }
  })
}

// The "Holm p" column is 0.05 or less just where the row has a winner.
pub proof fn holm_column_matches_verdicts(ledger: Ledger, population: Population) {
  claim if Review.of(ledger, population) returns review and entries(review) returns listed {
    every entry in listed {
      entry.verdict.has_winner() == (entry.adjusted is some(adjusted) and adjusted <= five_percent)
    }
  }
}

// A withheld slice has its fresh visitors counted, and no other fresh figure.
pub data TrialRow {
  position: Int,
  name: Text,
  first: F64?,
  tally: Tally,
  fresh: Estimate?,
  p_value: PValue?,
  outcome: Outcome,
}

pub TrialRow is fields.Fields

pub fn trial_rows(retest: Retest) -> List<TrialRow> {
  // Every planned slice has a row, with its own outcome and figures.
  claim result.size == retest.trials.size
  claim every position, row in result {
    trial = retest.trials[position]
    row.position == position and row.outcome == trial.outcome and row.tally == trial.fresh.tally
  }

  claim every position, row in result {
    if row.outcome is :withheld(_) {
      row.fresh is none and row.p_value is none
    } else {
      identical(row.fresh, retest.trials[position].fresh.estimate)
        and row.p_value == retest.correction.p_values.get(position)
    }
  }

  List.filled_by(retest.trials.size, position => {
    trial = retest.trials[position]
    is_tested = trial.outcome is not :withheld(_)
    TrialRow {
      position,
      name: wording.slice_name(trial.first.slice),
      first: trial.first.estimate?.difference,
      tally: trial.fresh.tally,
      fresh: if is_tested { trial.fresh.estimate } else { none },
      p_value: if is_tested { retest.correction.p_values[position] } else { none },
      outcome: trial.outcome,
    }
  })
}
