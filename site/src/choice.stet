// What one of the board's choices would do, and how that's put into words.
import ./family { Origin }
import ./foresight
import ./game { Game }
import ./garden { Level }
import ./parts { Kind }
import ./words
import ./workshop { Objection, Plan }

pub data Score { reached: Int, out_of: Int }

pub data Outcome {
  kind: Kind,
  error: Int,
  origin: Origin,
  is_happy: Bool,
  objection: Objection?,
  // Whether the child would reach each chore. Only a limb has this.
  in_reach: List<Bool>?,
  // The body has no score, since it's only for looks, and nor has a choice that's refused.
  score: Score?,
}

// What would come of one part, if this plan were chosen.
pub fn outcome(game: Game, plan: Plan, kind: Kind) -> Outcome {
  child = game.shop.preview(plan)
  ahead = if kind == :body { none } else { foresight.foresee(game, plan) }
  is_limb = kind is :legs | :arm
  Outcome {
    kind,
    error: child.shape.at(kind),
    origin: child.origins.at(kind),
    is_happy: game.shop.family.happy_accidents(child).has(kind),
    objection: game.shop.objection(plan),
    in_reach: if is_limb { Level.all.map(level => game.would_reach(plan, level)) } else { none },
    score: ahead.map(it => Score { reached: it.score(), out_of: it.full_score() }),
  }
}

pub fn Outcome.measurement(self) -> Text { words.measurement(@kind, @error) }

// The tooltip, which has room for just the thing that matters most.
pub fn Outcome.remark(self) -> Text? {
  if @objection is some(objection) { return "{explain(objection)}" }
  if @is_happy { return "Its errors cancel!" }
  @in_reach.map(chores => "Reaches {chores.count(it => it)} of the 3 chores")
}

// What a screen reader says.
pub fn Outcome.description(self) -> Text {
  scores = @score.map(it => "Scores {it.reached} of {it.out_of}. ") else ""
  "{@measurement()}. {scores}{@remark() else ""}"
}

pub table explain(objection: Objection) -> Str {
  :off_the_bench => "Retired"
  :resting       => "Resting"
  :worn_out      => "Too worn for another part"
  :no_spares     => "No spares left"
}
