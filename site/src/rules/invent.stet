// Makes up an experiment's visitors. The same experiment and run always give the same people.

import random { Rng }
import ./experiments { Experiment, days_run }
import ./population { Visitor }
import ./segments { Facet, Profile, Segment }
import ./tally { Version }

const arrivals = 40_000

// Each segment is listed once for each percent of visitors that it has.
const devices = urn(:device)
const countries = urn(:country)
const months = urn(:signup)

fn urn(facet: Facet) -> List<Segment> {
  facet.segments().flat_map(segment => List.filled(segment.percent, segment))
}

pub fn visitors(experiment: Experiment, run: Int) -> List<Visitor> {
  var rng = random.stream(experiment.seed, run), recorded = List<Visitor>()
  for _ in 0..arrivals {
    visitor = invent_visitor(edit rng, experiment)
    gave_up_on_b = visitor.version == :b and not visitor.has_bought
    if gave_up_on_b and rng.chance(experiment.loss(visitor.profile.device)) { continue }
    recorded.push(visitor)
  }

  recorded
}

fn invent_visitor(edit rng: Rng, experiment: Experiment) -> Visitor {
  version: Version = if rng.chance(0.5) { :a } else { :b }
  day = rng.below(days_run)

  // The analyst never sees this, but it drives both how people behave and whether they buy.
  keenness = if rng.chance(0.5) { 1.0 } else { -1.0 }
  promo_shift = if version == :b { experiment.promo_shift() } else { 0.0 }
  profile = Profile {
    device: devices[rng.below(devices.size)],
    country: countries[rng.below(countries.size)],
    signup: months[rng.below(months.size)],
    promo: if rng.chance(share(:used_code) + keenness * promo_shift) {
      :used_code
    } else {
      :no_code
    },
    pace: if rng.chance(share(:lingered) + keenness * 0.15) { :lingered } else { :hurried },
  }

  lift = if version == :b { experiment.lift(profile.device, day) } else { 0.0 }
  has_bought = rng.chance(usual_rate(profile) + keenness * 0.2 + lift)
  Visitor { profile, version, day, has_bought }
}

fn share(segment: Segment) -> F64 { F64(segment.percent) / 100.0 }

fn usual_rate(profile: Profile) -> F64 {
  0.38 + habit(profile.device) + habit(profile.country) + habit(profile.signup)
}

// Some segments buy more than others, whichever version they get.
table habit(segment: Segment) -> F64 {
  :desktop               => 0.06
  :phone                 => -0.05
  :germany or :japan     => 0.04
  :november or :december => -0.03
  else                   => 0.0
}
