import json { Json }
import ./plan { Plan, are_distinct }
import ./slice { Slice }

// Every slice that has been examined, in order. The slice on show is a position in this list, so
// there's no way to show one without counting it.
pub type Ledger {
  pub readonly slices: List<Slice>,
  pub readonly position: Int,
  pub readonly plan: Plan? = none,
}
  claim 0 <= @position < @slices.size
  // allow(slow-guard): Slices are examined by hand, so there are hundreds at most.
  claim every later in 0..@slices.size {
    every earlier in 0..later { @slices[earlier] != @slices[later] }
  }
  // allow(slow-guard): A retest only has listed slices, so there are no more of those.
  claim if @plan is some(plan) {
    every slice in plan.slices { @slices.has(slice) }
  }

pub Ledger is Json

// The overall result is the first thing that anyone sees, and it counts too.
pub fn Ledger.new() -> Ledger { Ledger { slices: [Slice.everyone()], position: 0 } }

pub fn Ledger.current(self) -> Slice { @slices[@position] }

// Clearing the filters just examines everyone again.
pub fn Ledger.examine(edit self, slice: Slice) {
  claim @current() == slice
  claim if old @slices.has(slice) { identical(@slices, old @slices) }
  claim if not old @slices.has(slice) { identical(@slices, old @slices + [slice]) }

  if @slices.find(slice) is some(position) {
    @position = position
  } else {
    @position = @slices.size
    @slices.push(slice)
  }
}

// Adds whichever of these aren't listed yet, and stays on the same slice.
pub fn Ledger.include(edit self, others: [Slice]) {
  claim @current() == old @current() and identical(@plan, old @plan)
  claim @slices.size >= old @slices.size
  claim every position, slice in old @slices { @slices[position] == slice }
  claim every slice: Slice {
    @slices.has(slice) == ((old @slices).has(slice) or others.has(slice))
  }

  spec is_behind = starts_with(others, old @slices) and are_distinct(others)
  claim if is_behind { @slices == others }

  for done, slice in others {
    invariant every other: Slice {
      @slices.has(other) == ((old @slices).has(other) or others[..done].has(other))
    }

    invariant if is_behind {
      @slices.size == max(done, old @slices.size) and starts_with(others, @slices)
    }

    if not @slices.has(slice) { @slices.push(slice) }
  }
}

pub spec fn starts_with(slices: [Slice], start: [Slice]) -> Bool {
  start.size <= slices.size and every position, slice in start { slices[position] == slice }
}

// It does nothing if there has been a retest, or if any of the plan's slices isn't listed.
pub fn Ledger.start_retest(edit self, plan: Plan) {
  spec is_allowed = old @plan is none and every slice in plan.slices { (old @slices).has(slice) }
  claim identical(@plan, if is_allowed { some(plan) } else { old @plan })
  claim identical(@slices, old @slices) and @position == old @position

  if @plan is none and plan.slices.all(slice => @slices.has(slice)) { @plan = plan }
}
