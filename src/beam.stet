// A beam and its loads. Lengths are in m, forces in kN and stiffness in kN·m². Loads act downward.
import ./ratio { Ratio }
import ./rational { whole }
import ./supports { Support, instability }
import ./theory { position_of }

pub type Positive = Ratio where it.sign() > 0

// Distances are from the left end of the load's own span.
pub type Load = point(force: Ratio, at: Ratio) | uniform(intensity: Ratio, from: Ratio, to: Ratio)

// Returns 1 for a load that acts downward, -1 for one that acts upward, and 0 for a load of zero.
pub fn Load.sign(self) -> Int {
  match self {
    :point(amount, _) | :uniform(amount, _, _) => amount.sign()
  }
}

pub type LoadKind = dead | live

pub data Span {
  length: Positive,
  stiffness: Positive,
  dead: List<Load> = [],
  live: List<Load> = [],
}

pub fn Span.loads(self, kind: LoadKind) -> edit List<Load> {
  match kind {
    :dead => @dead
    :live => @live
  }
}

pub type Use = strength | service

// The multipliers for the two types of load.
pub data Combination { name: Text, dead: Ratio, live: Ratio, use: Use = :strength }

pub fn Combination.multiplier(self, kind: LoadKind) -> read Ratio {
  match kind {
    :dead => @dead
    :live => @live
  }
}

pub type Combinations = List<Combination> where it.size > 0

// All of a file's combinations, and those that count for each quantity, in the file's order.
// `for_forces` is for shear, moment and the supports. `for_service_uplift` skips a service
// combination with no dead load, as that's only part of a real loading.
pub type CombinationSet {
  pub readonly all: List<Combination>,
  pub readonly for_forces: Combinations,
  pub readonly for_deflection: Combinations,
  pub readonly for_service_uplift: List<Combination>,
}
  claim @for_forces == @all.filter(each => each.use == :strength)
  claim @for_deflection
    == if @all.any(each => each.use == :service) {
      @all.filter(each => each.use == :service)
    } else {
      @for_forces
    }
  claim @for_service_uplift
    == @all.filter(each => each.use == :service and each.dead.value() != whole(0))

pub spec fn CombinationSet.for_uplift(self, use: Use) -> [Combination] {
  match use {
    :strength => @for_forces
    :service => @for_service_uplift
  }
}

// Returns none if no combination is for strength.
pub fn CombinationSet.of(all: [Combination]) -> CombinationSet? {
  claim (result is not none) == all.any(each => each.use == :strength)
  claim if result is some(set) { set.all == all }

  strength = try Combinations.of(all.filter(each => each.use == :strength))
  service = Combinations.of(all.filter(each => each.use == :service))
  CombinationSet {
    all,
    for_forces: strength,
    for_deflection: service else strength,
    for_service_uplift: all.filter(each => each.use == :service and each.dead.sign() != 0),
  }
}

// Span i runs from support i to support i + 1. An end or a joint that nothing holds has a `free`
// support.
pub type Beam { pub readonly spans: List<Span>, pub readonly supports: List<Support> }
  claim @spans.size > 0 and @supports.size == @spans.size + 1
  claim instability(@supports) is none

// Fails with an Instability if the beam could drop or pivot.
pub fn Beam.new(take spans: List<Span>, take supports: List<Support>) -> Beam {
  require spans.size > 0, supports.size == spans.size + 1
  claim succeeds == (instability(old supports) is none)

  if instability(supports) is some(movement) { fail movement }
  Beam { spans, supports }
}

// Returns each support's distance from the beam's left end.
pub fn Beam.support_positions(self) -> List<Ratio> {
  claim result.size == @supports.size
  claim every support, position in result { position.value() == position_of(self, support) }

  var positions: List<Ratio> = [Ratio(0)]
  for index, span in @spans {
    invariant positions.size == index + 1

    positions.push(positions[index].plus(span.length))
  }

  positions
}

test "a beam is only made if it's stable" {
  span = Span { length: Ratio(5, 2), stiffness: Ratio(1) }
  expect Beam([span, span], [:free, :pin, :free]) fails :pivots(1)
  expect Beam([span, span], [:free, :pin, :roller]).support_positions()
    == [Ratio(0), Ratio(5, 2), Ratio(5)]
}
