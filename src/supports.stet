// The kinds of support, and whether a row of them holds a beam still.

// A pin and a roller differ only along the beam, and no load acts that way.
pub table Support | stops_deflection: Bool | stops_rotation: Bool {
  pin             | true                   | false
  roller          | true                   | false
  fixed           | true                   | true
  free            | false                  | false
}

// `pivots` holds the index of the only support that the beam rests on.
pub type Instability = drops | pivots(Size)

// Whether the supports let an unbent beam move down by `drop + tilt * x` at each position x.
pub spec fn allow_movement(supports: [Support], positions: [Int], drop: Int, tilt: Int) -> Bool {
  positions.size == supports.size and every i in 0..supports.size {
    match supports[i] {
      :free => true
      :pin | :roller => drop + tilt * positions[i] == 0
      :fixed => drop + tilt * positions[i] == 0 and tilt == 0
    }
  }
}

pub fn instability(supports: [Support]) -> Instability? {
  if supports.any(support => support.stops_rotation) { return none }
  first = supports.find_where(support => support.stops_deflection) else return :drops
  if supports[first + 1..].any(support => support.stops_deflection) { none } else { :pivots(first) }
}

// A beam that's accepted can't move at all without bending, wherever its supports stand.
pub proof fn accepted_beams_stay_still(
  supports: [Support],
  positions: [Int],
  drop: Int,
  tilt: Int,
) {
  require supports.size <= Size.max_items()
  require every i in 0..positions.size {
    every j in 0..i { positions[j] < positions[i] }
  }

  require allow_movement(supports, positions, drop, tilt)
  claim if instability(supports) is none { drop == 0 and tilt == 0 }
}

// A beam that's rejected really can move in the way that the explanation says.
pub proof fn rejected_beams_can_move(supports: [Support], positions: [Int]) {
  require supports.size <= Size.max_items(), positions.size == supports.size
  claim if instability(supports) is some(:drops) { allow_movement(supports, positions, 1, 0) }
  claim if instability(supports) is some(:pivots(at)) {
    at < supports.size
      and supports[at] != :free
      and allow_movement(supports, positions, -positions[at], 1)
  }
}

expect instability([:free, :free]) == :drops
expect instability([:free, :roller, :free, :free]) == :pivots(1)
expect instability([:pin, :free]) == :pivots(0)
expect instability([:free, :fixed]) is none
expect instability([:free, :roller, :free, :roller]) is none
