import ./experiments { days_run }
import ./segments { Profile }
import ./slice { Slice }
import ./tally { Group, Tally, Version }

pub type Day = Int where 0 <= it < days_run

pub data Visitor { profile: Profile, version: Version, day: Day, has_bought: Bool }

// Visitors whom no filter can tell apart. Counting them in advance makes a long ledger quick.
type Cohort { total: Tally = Tally {}, days: List<Tally> = List.filled(days_run, Tally {}) }

pub type Population { cohorts: Map<Profile, Cohort> }

pub fn Population.of(visitors: [Visitor]) -> Population {
  var cohorts = Map<Profile, Cohort>()
  for visitor in visitors {
    alone = Group { visitors: 1, buyers: if visitor.has_bought { 1 } else { 0 } }
    added = if visitor.version == :a { Tally { a: alone } } else { Tally { b: alone } }
    edit cohort = cohorts.get_or_insert(visitor.profile, Cohort {})
    cohort.total.add(added)
    cohort.days[visitor.day].add(added)
  }

  Population { cohorts }
}

pub fn Population.tally(self, slice: Slice) -> Tally {
  var total = Tally {}
  for profile, cohort in @cohorts {
    if slice.admits(profile) { total.add(cohort.total) }
  }

  total
}

pub fn Population.tally_by_day(self, slice: Slice) -> List<Tally> {
  var days = List.filled(days_run, Tally {})
  for profile, cohort in @cohorts {
    if not slice.admits(profile) { continue }
    for day, added in cohort.days { days[day].add(added) }
  }

  days
}
