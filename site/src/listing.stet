// The rows of the list of slices.

import fields
import ./rules/holm { PValue, five_percent }
import ./rules/ledger { Ledger }
import ./rules/population { Population }
import ./rules/review { Review, Verdict }
import ./wording

// A slice that can't be tested has no p-values.
pub data Entry {
  number: Int,
  name: Text,
  difference: F64?,
  p_value: PValue?,
  adjusted: PValue?,
  verdict: Verdict,
}

pub Entry is fields.Fields

pub fn entries(review: Review) -> List<Entry> {
  // Every slice has a row, with its own verdict and p-value.
  claim result.size == review.findings.size
  claim every position, entry in result {
    entry.number == position + 1 and entry.verdict == review.findings[position].verdict
  }

  claim every position, entry in result {
    if entry.verdict is :withheld(_) {
      entry.p_value is none and entry.adjusted is none
    } else {
      entry.p_value == review.p_values.get(position)
        and entry.adjusted == holm.adjust(review.p_values).get(position)
    }
  }

  adjusted = holm.adjust(review.p_values)
  List.filled_by(review.findings.size, position => {
    finding = review.findings[position]
    is_tested = finding.verdict is not :withheld(_)
    Entry {
      number: position + 1,
      name: wording.slice_name(finding.evidence.slice),
      difference: finding.evidence.estimate?.difference,
      p_value: if is_tested { review.p_values[position] } else { none },
      adjusted: if is_tested { adjusted[position] } else { none },
      verdict: finding.verdict,
    }
  })
}

// The "Holm p" column is 0.05 or less just where the row has a winner.
pub proof fn holm_column_matches_verdicts(ledger: Ledger, population: Population) {
  claim if Review.of(ledger, population) returns review and entries(review) returns listed {
    every entry in listed {
      entry.verdict.has_winner() == (entry.adjusted is some(adjusted) and adjusted <= five_percent)
    }
  }
}
