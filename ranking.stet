// Keeps the best of the candidates that a search considers.

import ./rules { Cost }
import ./sheet { Miss }

// Lower is better, and the fields count in this order. The last makes a plan that moves cargo beat
// an equally short one that leaves it behind.
pub data Score { miss: Miss, actions: Size, offloaded_kg: Int }

pub Score is Ordered

pub spec fn Score.cost(self) -> Cost {
  Cost { kg: @miss.kg, mm: @miss.mm, actions: @actions, offloaded_kg: @offloaded_kg }
}

pub type Best { pub readonly picks: List<Size>, pub readonly score: Score }
  claim @score.actions == @picks.size

// Starts from doing nothing, which has this miss.
pub fn Best.new(miss: Miss) -> Best {
  claim result.picks.is_empty()

  Best { picks: [], score: Score { miss, actions: 0, offloaded_kg: 0 } }
}

// A tie goes to the earlier candidate.
pub fn Best.keep_if_better(edit self, picks: [Size], score: Score) {
  require score.actions == picks.size

  claim if score < old @score {
    @picks == picks and @score == score
  } else {
    @picks == old @picks and @score == old @score
  }

  if score < @score {
    @picks = copy picks
    @score = score
  }
}
