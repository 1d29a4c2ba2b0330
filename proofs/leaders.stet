// Why a cheapest plan either begins with a leader, or has none.
part of planner

// The leader could go first, since no earlier command meets it, and no later one makes it a waste.
spec fn Move.opens(self, moves: [Move], rival: [Place]) -> Bool {
  opaque
  rival.find(@place) is some(at)
    and (every place in rival[..at] {
      if find(moves, place) is some(move) { move.is_apart_from(self) }
    })
    and every place in rival[at + 1..] {
      if find(moves, place) is some(move) { not move.covers(self) }
    }
}

spec fn beats_openings(answer: Plan?, problem: Problem, leader: Move) -> Bool {
  every rival: List<Place> {
    if problem.is_solved_by(rival) and leader.opens(problem.moves, rival) {
      beats(answer, total_of(problem.moves, rival))
    }
  }
}

spec fn beats_leaderless(answer: Plan?, problem: Problem, leaders: [Move]) -> Bool {
  every rival: List<Place> {
    if problem.is_solved_by(rival) and not leaders.any(leader => rival.has(leader.place)) {
      beats(answer, total_of(problem.moves, rival))
    }
  }
}

proof fn best_of_followers(problem: Problem, leaders: [Move], followers: Problem, answer: Plan?) {
  require problem.is_valid(), is_best(answer, followers), followers.stale == problem.stale
  require are_among(followers.moves, problem.moves)
  require every move in problem.moves { leaders.has(move) or followers.moves.has(move) }
  claim works(answer, problem) and beats_leaderless(answer, problem, leaders)

  if answer is some(plan) { solves_with_fewer(problem, followers, plan) }
  prove every rival: List<Place> {
    if problem.is_solved_by(rival) and not leaders.any(leader => rival.has(leader.place)) {
      beats(answer, total_of(problem.moves, rival))
    }
  } by {
    still_solves(problem, followers, rival)
    fewer_cost_less(problem.moves, followers.moves, rival)
  }
}

// What the commands before, at and after a position do to a setting.
proof fn outcome_around(moves: [Move], rival: [Place], at: Int, setting: Size) {
  require 0 <= at < rival.size
  claim last_outcome(moves, rival, setting)
    == if last_outcome(moves, rival[at + 1..], setting) != :untouched {
      last_outcome(moves, rival[at + 1..], setting)
    } else if outcome(moves, rival[at], setting) != :untouched {
      outcome(moves, rival[at], setting)
    } else {
      last_outcome(moves, rival[..at], setting)
    }
}

proof fn opening_eases(problem: Problem, leader: Move, left: Problem, rival: [Place]) {
  require problem.is_valid(), problem.moves.has(leader), left.is_after(problem, leader)
  require problem.is_solved_by(rival), leader.opens(problem.moves, rival)
  claim left.is_solved_by(rival)

  at = rival.find(leader.place) else 0
  fewer_moves(problem.moves, left.moves)
  prove leader.fixes.size > 0 and leader.touches(leader.fixes[0])

  prove every setting: Size { not left.is_stale_after(rival, setting) } by {
    outcome_around(problem.moves, rival, at, setting)
    outcome_around(left.moves, rival, at, setting)
    same_outcome(problem.moves, left.moves, rival[..at], setting)
    same_outcome(problem.moves, left.moves, rival[at + 1..], setting)
    if leader.touches(setting) {
      prove every place in rival[..at] { outcome(problem.moves, place, setting) == :untouched }
      outcome_has_cause(problem.moves, rival[..at], setting)
    }
  }
}

// No rival that opens with a leader costs less than the leader does.
proof fn leader_is_too_dear(problem: Problem, leader: Move, answer: Plan?) {
  require problem.is_valid(), problem.moves.has(leader), beats(answer, leader.price.exact())
  claim beats_openings(answer, problem, leader)

  prove every rival: List<Place> {
    if leader.opens(problem.moves, rival) { beats(answer, total_of(problem.moves, rival)) }
  } by {
    fewer_cost_less(problem.moves, [], rival)
    total_is_not_negative([], rival)
  }
}

proof fn best_after_leader(problem: Problem, leader: Move, left: Problem, rest: Plan?) {
  require problem.is_valid(), problem.moves.has(leader), left.is_after(problem, leader)
  require is_best(rest, left)
  claim if rest is some(second) {
    every plan: Plan {
      if plan.joins(leader.alone(), second) {
        plan.solves(problem) and beats_openings(plan, problem, leader)
      }
    }
  } else {
    beats_openings(none, problem, leader)
  }

  if rest is some(second) { solves_rest(problem, leader.alone(), left, second) }
  prove every rival: List<Place> {
    if problem.is_solved_by(rival) and leader.opens(problem.moves, rival) {
      rest is some(second)
        and leader.price.exact()
          .plus(second.price.exact())
          .is_at_most(total_of(problem.moves, rival))
    }
  } by {
    opening_eases(problem, leader, left, rival)
    fewer_cost_less(problem.moves, left.moves, rival)
  }
}

// A command can be left out if a later one touches all that it does.
proof fn wasted_command(problem: Problem, rival: [Place], at: Int, later: Int) {
  require problem.is_valid(), problem.is_solved_by(rival), 0 <= at < later < rival.size
  require find(problem.moves, rival[at]) is some(wasted)
    and find(problem.moves, rival[later]) is some(move)
    and move.covers(wasted)

  claim problem.is_solved_by(rival[..at] + rival[at + 1..])
  claim total_of(problem.moves, rival[..at] + rival[at + 1..])
    .is_at_most(total_of(problem.moves, rival))

  prove every setting: Size {
    not problem.is_stale_after(rival[..at] + rival[at + 1..], setting)
  } by {
    outcome_around(problem.moves, rival, at, setting)
    outcome_has_cause(problem.moves, rival[at + 1..], setting)
    prove if outcome(problem.moves, rival[at], setting) != :untouched {
      outcome(problem.moves, rival[later], setting) != :untouched
    }
  }

  joined_total(problem.moves, rival[..at + 1], rival[at + 1..])
}

// A rival has no leader, or opens with its first one, or has a wasted command to leave out.
proof fn rival_is_beaten(problem: Problem, leaders: [Move], answer: Plan?, rival: [Place]) {
  require problem.is_valid(), are_leaders(leaders, problem.moves)
  require beats_leaderless(answer, problem, leaders)
  require every leader in leaders { beats_openings(answer, problem, leader) }
  require rival.size <= Size.max_items(), problem.is_solved_by(rival)
  decreases rival.size
  claim beats(answer, total_of(problem.moves, rival))

  moves = problem.moves
  if rival.find_where(place => find(leaders, place) is not none) is some(at)
      and find(leaders, rival[at]) is some(leader) {
    prove find(moves, rival[at]) == leader and rival.find(leader.place) == at
    if rival[..at].find_where(place => find(moves, place) is some(move) and leader.covers(move))
        is some(early) {
      wasted_command(problem, rival, early, at)
      rival_is_beaten(problem, leaders, answer, rival[..early] + rival[early + 1..])
    } else if rival[at + 1..].find_where(
      place => find(moves, place) is some(move) and move.covers(leader)
    ) is some(late) {
      wasted_command(problem, rival, at, at + 1 + late)
      rival_is_beaten(problem, leaders, answer, rival[..at] + rival[at + 1..])
    } else {
      prove every place in rival[..at] {
        if find(moves, place) is some(move) { not leaders.has(move) and move.is_apart_from(leader) }
      }
    }
  }
}

proof fn leaders_suffice(problem: Problem, leaders: [Move], answer: Plan?) {
  require problem.is_valid(), are_leaders(leaders, problem.moves)
  require beats_leaderless(answer, problem, leaders)
  require every leader in leaders { beats_openings(answer, problem, leader) }
  claim is_unbeaten(answer, problem)

  prove every rival: List<Place> {
    if problem.is_solved_by(rival) { beats(answer, total_of(problem.moves, rival)) }
  } by {
    rival_is_beaten(problem, leaders, answer, rival)
  }
}
