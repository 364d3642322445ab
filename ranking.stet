// Keeps the best of the candidates that a search considers.

import ./rules { Cost }
import ./sheet { Correction, Miss }

// Lower is better, and the fields count in this order. The last makes a plan that moves cargo beat
// an equally short one that leaves it behind.
pub data Score { miss: Miss, actions: Size, offloaded_kg: Int }

pub Score is Ordered

pub spec fn Score.cost(self) -> Cost {
  Cost { kg: @miss.kg, mm: @miss.mm, actions: @actions, offloaded_kg: @offloaded_kg }
}

pub type Best {
  pub readonly picks: List<Size>,
  pub readonly score: Score,
  considered: ProofOnly<List<Score>>,
}
  claim @score.actions == @picks.size

  // Nothing that was considered came closer, or came as close with fewer actions.
  claim every other in @considered {
    @score.miss < other.miss or (@score.miss == other.miss and @picks.size <= other.actions)
  }

// Starts from doing nothing, which has this miss.
pub fn Best.new(miss: Miss) -> Best {
  claim result.picks.is_empty() and result.considered == [result.score]

  score = Score { miss, actions: 0, offloaded_kg: 0 }
  Best { picks: [], score, considered: proof_only([score]) }
}

// A tie goes to the earlier candidate. `_plan` is what the picks stand for, which lets a claim
// speak of all that was considered, whichever list of offers they were picked from.
pub fn Best.consider(edit self, picks: [Size], score: Score, _plan: ProofOnly<List<Correction>>) {
  require score.actions == picks.size

  claim @considered == old @considered + [score]
  claim if score < old @score {
    @picks == picks and @score == score
  } else {
    @picks == old @picks and @score == old @score
  }

  if score < @score {
    @picks = copy picks
    @score = score
  }

  @considered = proof_only(@considered + [score])
}
