import ./experiments { days_run, early_days }
import ./segments { Profile }
import ./slice { Slice }
import ./tally { Group, Tally, Version }

pub type Day = Int where 0 <= it < days_run

pub data Visitor { profile: Profile, version: Version, day: Day, has_bought: Bool }

// Visitors whom no filter can tell apart. Counting them in advance makes a long ledger quick.
type Cohort {
  total: Tally = Tally {},
  early: Tally = Tally {},
  late: Tally = Tally {},
  days: List<Tally> = List.filled(days_run, Tally {}),
}

fn Cohort.add(edit self, added: Tally, day: Day) {
  claim every figure: Figure {
    figure.of(@total) == figure.of(old @total) + figure.of(added)
  }

  @total.add(added)
  if day < early_days { @early.add(added) } else { @late.add(added) }
  @days[day].add(added)
}

pub type Population { cohorts: Map<Profile, Cohort> }

pub fn Population.of(visitors: [Visitor]) -> Population {
  // Every slice has just the visitors and buyers that counting them one by one would give.
  claim every slice: Slice {
    every figure: Figure {
      if result.tally(slice) returns tally { figure.of(tally) == count_of(visitors, slice, figure) }
    }
  }

  var cohorts = Map<Profile, Cohort>()
  for done, visitor in visitors {
    invariant every slice: Slice {
      every figure: Figure {
        sum_of(cohorts, slice, figure) == count_of(visitors[..done], slice, figure)
      }
    }

    alone = Group { visitors: 1, buyers: if visitor.has_bought { 1 } else { 0 } }
    added = if visitor.version == :a { Tally { a: alone } } else { Tally { b: alone } }
    cohorts.get_or_insert(visitor.profile, Cohort {}).add(added, visitor.day)
  }

  Population { cohorts }
}

pub fn Population.tally(self, slice: Slice) -> Tally {
  claim every figure: Figure { figure.of(result) == sum_of(@cohorts, slice, figure) }

  var total = Tally {}
  for profile, cohort in @cohorts {
    if slice.admits(profile) { total.add(cohort.total) }
  }

  total
}

// The early days, and then the rest.
pub fn Population.tally_by_period(self, slice: Slice) -> (Tally, Tally) {
  var early = Tally {}, late = Tally {}
  for profile, cohort in @cohorts {
    if not slice.admits(profile) { continue }
    early.add(cohort.early)
    late.add(cohort.late)
  }

  (early, late)
}

pub fn Population.tally_by_day(self, slice: Slice) -> List<Tally> {
  var days = List.filled(days_run, Tally {})
  for profile, cohort in @cohorts {
    if not slice.admits(profile) { continue }
    for day, added in cohort.days { days[day].add(added) }
  }

  days
}

// The four numbers in a tally.
spec type Figure = a_visitors | a_buyers | b_visitors | b_buyers

spec fn Figure.of(self, tally: Tally) -> Int {
  match self {
    :a_visitors => tally.a.visitors
    :a_buyers => tally.a.buyers
    :b_visitors => tally.b.visitors
    :b_buyers => tally.b.buyers
  }
}

spec fn Figure.counts(self, visitor: Visitor) -> Bool {
  match self {
    :a_visitors => visitor.version == :a
    :a_buyers => visitor.version == :a and visitor.has_bought
    :b_visitors => visitor.version == :b
    :b_buyers => visitor.version == :b and visitor.has_bought
  }
}

spec fn count_of(visitors: [Visitor], slice: Slice, figure: Figure) -> Int {
  visitors.count(visitor => slice.admits(visitor.profile) and figure.counts(visitor))
}

spec fn sum_of(cohorts: Map<Profile, Cohort>, slice: Slice, figure: Figure) -> Int {
  cohorts.entry_list().sum(it => if slice.admits(it.key) { figure.of(it.value.total) } else { 0 })
}
