import ./evidence { Evidence }
import ./hunt_order { next_to_try }
import ./ledger { Ledger }
import ./notebook { Notebook, Run }
import ./obstacles { Assignment }
import ./population { Visitor }
import ./segments { Profile, Segment }
import ./slice { Slice }
import ./tally { Group, Tally }

// Each pair has a version's buyers, and then its visitors.
pub fn tally_of(a: (u32, u32), b: (u32, u32)) -> Tally {
  Tally { a: Group { buyers: a.0, visitors: a.1 }, b: Group { buyers: b.0, visitors: b.1 } }
}

pub const level = tally_of((300, 1000), (300, 1000))
pub const wide_win = tally_of((300, 1000), (450, 1000))
pub const lopsided_win = tally_of((300, 1000), (400, 800))
pub const small_win = tally_of((10, 90), (80, 90))

// What a slice shows in a run whose assignment passes every check.
pub fn evidence_of(tally: Tally, slice: Slice = Slice.everyone()) -> Evidence {
  Evidence.of(slice, tally, Assignment { overall: level, faulty: none })
}

// On each day A sells to 30 of 100, and B to `early` of 100 in the first week and `late` after it.
pub fn visitors_on(device: Segment, early: Int, late: Int) -> List<Visitor> {
  profile = Profile { device, country: :usa, signup: :may, promo: :no_code, pace: :hurried }
  var visitors = List<Visitor>()
  for day in 0..28 {
    buyers = if day < 7 { early } else { late }
    for number in 0..100 {
      visitors.push(Visitor { profile, version: :a, day, has_bought: number < 30 })
      visitors.push(Visitor { profile, version: :b, day, has_bought: number < buyers })
    }
  }

  visitors
}

pub const first_run = Run { experiment: :button, number: 1 }

// A notebook that's open at this run, where these slices were examined in turn.
pub fn notebook_with(slices: [Slice], run: Run = first_run) -> Notebook {
  var notebook = Notebook()
  notebook.open_run(run)
  for slice in slices { notebook.examine_slice(run, slice) }
  notebook
}

// The list after a hunt that no win stops. It ends at this size, or with nothing left to try.
pub fn hunted_ledger(size: Int = Int.max_value()) -> Ledger {
  var ledger = Ledger()
  while ledger.slices.size < size { ledger.examine(next_to_try(ledger) else break) }
  ledger
}
