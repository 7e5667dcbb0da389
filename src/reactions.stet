// Gathers what the supports supply, and checks that it balances the loads.
part proofs/reactions

import ./balance { Balance }
import ./beam { Beam, CombinationSet, Combinations }
import ./effect { Effect }
import ./envelope { Envelope }
import ./loading { Loading, all_live_alone, dead_alone }
import ./ratio { Ratio }
import ./rational { Rational }
import ./section { Section }
import ./solver { answer }
import ./statics { is_balanced, net_of_loads, net_with_supports }
import ./theory { Gauge, position_of }
import ./truth {
  envelope_is_true, is_arriving, is_leaving, is_true_effect, is_true_envelope, true_value,
}

// A force without multipliers: under the dead load, and under the live load on every span.
pub data Unfactored { dead: Ratio, live: Ratio }

// The force is upward. The moment is counterclockwise, and only a fixed support has one.
// `service_force` is under the combinations for service uplift, if there are any.
pub data SupportResult {
  index: Size,
  unfactored: Unfactored,
  force: Envelope,
  moment: Envelope?,
  service_force: Envelope?,
}

pub spec fn SupportResult.is_true_of(self, beam: Beam, combinations: CombinationSet) -> Bool {
  opaque
  force = Gauge.support_force(@index)
  is_true_in_service = match @service_force {
    some(envelope) => is_true_envelope(envelope, beam, combinations.for_service_uplift, force)
    none => combinations.for_service_uplift.is_empty()
  }

  is_true_envelope(@force, beam, combinations.for_forces, force)
    and is_true_in_service
    and @unfactored.dead.value() == true_value(beam, dead_alone(), force)
    and @unfactored.live.value() == true_value(beam, all_live_alone(), force)
    and (@moment is not none) == (beam.supports.get(@index) is some(:fixed))
    and if @moment is some(moment) {
      is_true_envelope(moment, beam, combinations.for_forces, :support_moment(@index))
    }
}

// Those of the first `count` supports that aren't free.
pub spec fn real_supports(beam: Beam, count: Int) -> [Int] {
  range_list(0, count).filter(support => beam.supports.get(support) is not some(:free))
}

pub spec fn total_weight(beam: Beam, loading: Loading) -> Rational {
  net_of_loads(beam, loading, beam.spans.size).force.negated()
}

// Is given each support from left to right, as the beam is solved. `balance` has all the loads, and
// the supports so far.
pub type Reactions {
  pub readonly total_load: Unfactored,
  pub readonly results: List<SupportResult>,
  balance: Balance,
}

pub spec fn Reactions.has_first_supports(
  self,
  beam: Beam,
  combinations: CombinationSet,
  count: Int,
) -> Bool {
  @total_load.dead.value() == total_weight(beam, dead_alone())
    and @total_load.live.value() == total_weight(beam, all_live_alone())
    and counts_first_supports(@balance, beam, count)
    and @results.map(result => Int(result.index)) == real_supports(beam, count)
    and every result in @results { result.is_true_of(beam, combinations) }
}

pub fn Reactions.new(beam: Beam) -> Reactions {
  claim every combinations: CombinationSet { result.has_first_supports(beam, combinations, 0) }

  balance = Balance.of_loads(beam)
  Reactions { total_load: unfactored(balance.force.times(Ratio(-1))), results: [], balance }
}

// `left` and `right` are the sections on either side of the support.
pub fn Reactions.add_support(
  edit self,
  beam: Beam,
  combinations: CombinationSet,
  support: Size,
  position: Ratio,
  left: Section,
  right: Section,
) {
  proved require support < beam.supports.size, position.value() == position_of(beam, support)
  proved require is_arriving(left, beam, support), is_leaving(right, beam, support)
  proved require @has_first_supports(beam, combinations, support)
  claim @has_first_supports(beam, combinations, support + 1)

  reaction = Reaction.at(beam, support, left, right) else return
  reaction.add_to(edit @balance, beam, position)
  @results.push(reaction.result(beam, combinations))
}

// Stops the program unless the supports balance the loads exactly.
pub fn Reactions.check_balance(self, beam: Beam) {
  proved require counts_first_supports(@balance, beam, beam.supports.size)
  claim every loading: Loading { is_balanced(beam, loading, answer(beam, loading)) }

  if not @balance.is_exact() { panic("the support forces don't balance the loads") }
}

fn unfactored(force: Effect) -> Unfactored {
  Unfactored { dead: force.dead_part(), live: force.full_live_part() }
}

type Reaction { support: Size, force: Effect, moment: Effect? }

// A support's reaction is the jump from the section on its left to the one on its right. A jump
// that this kind of support can't supply is left out, so that the balance check would notice it.
fn Reaction.at(beam: Beam, support: Size, left: Section, right: Section) -> Reaction? {
  proved require support < beam.supports.size
  proved require is_arriving(left, beam, support), is_leaving(right, beam, support)
  claim (result is none) == (beam.supports[support] == :free)
  claim if result is some(reaction) { reaction.support == support and reaction.is_true_of(beam) }

  prove every loading: Loading {
    true_value(beam, loading, :support_force(support))
        == right.shear.under(loading).minus(left.shear.under(loading))
      and true_value(beam, loading, :support_moment(support))
        == left.moment.under(loading).minus(right.moment.under(loading))
  } by {
    solver.answer_at_support(beam, loading, support)
  }

  kind = beam.supports[support]
  if not kind.stops_deflection { return none }
  Reaction {
    support,
    force: right.shear.minus(left.shear),
    moment: if kind.stops_rotation { left.moment.minus(right.moment) } else { none },
  }
}

fn Reaction.add_to(self, edit balance: Balance, beam: Beam, position: Ratio) {
  proved require @is_true_of(beam), beam.supports.get(@support) is some(:pin | :roller | :fixed)
  proved require position.value() == position_of(beam, @support)
  proved require counts_first_supports(balance, beam, @support)
  claim counts_first_supports(balance, beam, @support + 1) by {
    reaction_counts(self, beam, old balance, balance)
  }

  balance.add_force(@force, position)
  if @moment is some(moment) { balance.add_moment(moment) }
}

fn Reaction.result(self, beam: Beam, combinations: CombinationSet) -> SupportResult {
  proved require @is_true_of(beam)
  claim result.index == @support
  claim result.is_true_of(beam, combinations) by {
    envelope_is_true(result.force, @force, beam, combinations.for_forces, :support_force(@support))

    // The same goes for a fixed support's moment.
    if (result.moment, @moment) is (some(envelope), some(moment)) {
      envelope_is_true(envelope, moment, beam, combinations.for_forces, :support_moment(@support))
    }
  }

  for_service = Combinations.of(combinations.for_service_uplift)
  SupportResult {
    index: @support,
    unfactored: unfactored(@force),
    force: Envelope.of(@force, combinations.for_forces),
    moment: @moment.map(moment => Envelope.of(moment, combinations.for_forces)),
    service_force: for_service.map(service => Envelope.of(@force, service)),
  }
}
