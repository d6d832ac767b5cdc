part of factors

proof fn short_turn_is_in_window(weight: Weight, n: Int) {
  require n >= 0, -15 * one_angle <= Int.wrap(weight.drift) * n <= 15 * one_angle

  claim is_in_window(weight, n)

  turn = Int.wrap(weight.drift) * n
  prove place(weight, n) == first_place(weight) +% u64.wrap(turn) *% magnification
  place_picks_angle(weight, turn)
  circle_repeats(lowest_angle(weight) + Int(place(weight, n) >> 60))
}

proof fn place_picks_angle(weight: Weight, turn: Int) {
  require -15 * one_angle <= turn <= 15 * one_angle
  require if Int.wrap(weight.drift) < 0 { turn <= 0 } else { turn >= 0 }

  claim (lowest_angle(weight) + Int((first_place(weight) +% u64.wrap(turn) *% magnification) >> 60))
      % 4096
    == plain.angle(weight.phase +% u64.wrap(turn))
}

proof fn angle_lies_between(phase: Phase, turn: Int, last_turn: Int) {
  require 0 <= turn <= last_turn <= 15 * one_angle or -15 * one_angle <= last_turn <= turn <= 0

  claim if nearest_angle(phase) == nearest_angle(phase +% u64.wrap(last_turn)) {
    plain.angle(phase +% u64.wrap(turn)) == plain.angle(phase)
  }
}
