// The invented experiments, and what each one's version B really does.

import json { Json }
import ./segments { Segment }

pub const days_run = 28
pub const early_days = 7

// The first two seeds were picked so that their first runs have a lucky slice within easy reach.
pub table Experiment | title: Str          | seed: Int {
  button             | "Green button"      | 11987
  layout             | "Roomy layout"      | 2036
  timer              | "Countdown timer"   | 3000
  one_page           | "One-page checkout" | 4000
  promo_box          | "Promo box"         | 5000
}

pub Experiment is Json

pub table pitch(experiment: Experiment) -> Str {
  :button    => "B turns the Pay button green. The team is sure that it works for somebody."
  :layout    => "B has larger fields in two columns. Does that help on any kind of screen?"
  :timer     => "B holds your basket for ten minutes, and counts them down. Launch week was a party."
  :one_page  => "B puts all three steps on one long page. The numbers look wonderful."
  :promo_box => "B moves the promo code box next to Pay. Marketing wants to hear about code users."
}

pub table truth(experiment: Experiment) -> Str {
  :button    => "The color does nothing, for anybody. Every difference that you saw was chance."
  :layout    => "B adds 6 points on tablets, and nothing on other devices. A real effect can survive the correction."
  :timer     => "B adds 14 points on the first day, and 2 fewer on each day after. From day 8 it does nothing, so its real wins don't last."
  :one_page  => "B sells no more than A. It loads so slowly on phones that a fifth of the people who give up there are never recorded, which flatters B."
  :promo_box => "B sells no more than A. It only changes who uses a code: keen buyers notice the box more, and idle browsers notice it less."
}

// What B adds to a visitor's chance of buying. Days count from 0.
pub fn Experiment.lift(self, device: Segment, day: Int) -> F64 {
  match self {
    :layout => if device == :tablet { 0.06 } else { 0.0 }
    :timer => 0.02 * F64(max(7 - day, 0))
    :button | :one_page | :promo_box => 0.0
  }
}

// How much likelier B makes a keen buyer to use a code, and how much less likely anyone else.
pub fn Experiment.promo_shift(self) -> F64 {
  if self == :promo_box { 0.08 } else { 0.0 }
}

// The chance that someone who gives up on B is never recorded.
pub fn Experiment.loss(self, device: Segment) -> F64 {
  if self == :one_page and device == :phone { 0.2 } else { 0.0 }
}
