// Chooses among the headings' plans.
import ./plan { Plan }

// The length of the whole route, along the lines, between them and on their run-ins.
spec fn distance(route: Plan) -> Int {
  route.lines.sum(line => (line.end - line.start).abs())
    + route.turns.sum(turn => turn.distance)
    + route.lines.size * (route.run_in_length else 0)
}

// The plan leaves fewer cells unseen, or as many and has a shorter route, or else is listed first.
pub spec fn wins_tie(
  own: Plan,
  unseen: Int,
  other: Plan,
  other_unseen: Int,
  is_first: Bool,
) -> Bool {
  if unseen != other_unseen { return unseen < other_unseen }
  if distance(own) != distance(other) { distance(own) < distance(other) } else { is_first }
}

// Returns the fewest lines that a plan has, if another has as few.
pub fn tied_lines(plans: [Plan]) -> Size? {
  claim every i in 0..plans.size {
    every j in 0..plans.size {
      size = plans[i].lines.size
      if i != j and plans[j].lines.size == size and plans.all(plan => size <= plan.lines.size) {
        result == size
      }
    }
  }

  first = try plans.find_min_by(plan => plan.lines.size)
  fewest = plans[first].lines.size
  if plans[first + 1..].any(plan => plan.lines.size == fewest) { fewest } else { none }
}

// Returns the position of the plan with the fewest lines. A tie goes to the fewest unseen cells,
// then to the shortest route, which is also the quickest, and then to the first.
pub fn choose(plans: [Plan], unseen: [Int]) -> Size {
  require plans.size > 0, unseen.size == plans.size
  claim result < plans.size
  claim every other in plans {
    plans[result].lines.size <= other.lines.size and plans[result].turns.size <= other.turns.size
  }

  claim every i, other in plans {
    if i != result and other.lines.size == plans[result].lines.size {
      wins_tie(plans[result], unseen[result], other, unseen[i], result < i)
    }
  }

  ranks =
    List.filled_by(plans.size, i => (plans[i].lines.size, unseen[i], plans[i].whole_distance()))
  ranks.find_min_by(rank => rank) else panic("there's at least one plan")
}
