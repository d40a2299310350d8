// The search for a good move, which both the rival scout and the hints use.
import random
import ./bee { Site }
import ./cluster { BeeId, bee_count }
import ./forecast { Forecast }
import ./game { Game, Outcome, quorum }

// A scout looks `depth` moves ahead, and picks at random from her `shortlist` best.
pub data Skill { depth: Int, shortlist: Int = 1 } where depth >= 1 and shortlist >= 1

// A win outweighs any forecast, and a quorum that's within reach outweighs any mere peak.
const win_score = 100_000
const reach_score = 700
const delay_cost = 80

spec fn has_won(position: Game, site: Site) -> Bool {
  position.outcome() == some(Outcome.chosen(site))
}

// The same seed always gives the same choice.
pub fn choose(now: Game, skill: Skill, seed: Int = 0) -> BeeId? {
  // She always moves when it's her turn, and never cheats.
  claim (result is none) == (now.mover() is none)
  claim if result is some(target) { now.is_legal(target) }
  claim never panics except ["deep recursion"]
  claim terminates

  // However careless she is, she never passes up a move that wins at once.
  claim if result is some(target) and now.mover() is some(site) {
    every other in 0..bee_count {
      if now.is_legal(other) and has_won(now.after(other), site) {
        has_won(now.after(target), site)
      }
    }
  }

  // With a shortlist of one, no legal move is better than hers.
  claim if skill.shortlist == 1 and result is some(target) and now.mover() is some(site) {
    every other in 0..bee_count {
      if now.is_legal(other) { is_as_good(now, site, skill.depth, target, other) }
    }
  }

  // Nor, whatever the scores, does she pass up a win that's sure within the moves that she looks
  // at, or walk into such a loss when another move avoids it.
  claim if skill.shortlist == 1 and result is some(target) and now.mover() is some(site) {
    every other in 0..bee_count {
      if now.is_legal(other) { is_as_safe(now, site, skill.depth, target, other) }
    }
  }

  site = try now.mover()
  var rng = random.new(seed), moves = now.moves()
  rng.shuffle(edit moves)
  ranked = rank(now, site, moves, skill.depth)

  // Only a win scores as much as a win, so if there is one, the best move is one too.
  prove every other in moves {
    if has_won(now.after(other), site) { has_won(now.after(ranked[0]), site) }
  } by {
    spec top = win_score - progress(now.after(other))
    prove can_force(now.after(other), site, skill.depth - 1, top)
    later_wins_score_less(now.after(ranked[0]), site, skill.depth - 1, top)
  }

  prove every other in moves { is_as_safe(now, site, skill.depth, ranked[0], other) } by {
    scores_tell_wins(now.after(other), site, skill.depth - 1)
    scores_tell_wins(now.after(ranked[0]), site, skill.depth - 1)
  }

  if now.after(ranked[0]).is_over() { return ranked[0] }
  ranked[rng.below(min(skill.shortlist, ranked.size))]
}

// Whether one move is sure of every score that another is, `depth` moves on.
spec fn is_as_good(now: Game, site: Site, depth: Int, one: BeeId, other: BeeId) -> Bool {
  every score in 1 - win_score..=win_score {
    if can_force(now.after(other), site, depth - 1, score) {
      can_force(now.after(one), site, depth - 1, score)
    }
  }
}

// Whether one move is sure to win if another is, and is only sure to lose if the other is too.
spec fn is_as_safe(now: Game, site: Site, depth: Int, one: BeeId, other: BeeId) -> Bool {
  (chosen, passed) = (now.after(one), now.after(other))
  (can_win(chosen, site, depth - 1) or not can_win(passed, site, depth - 1))
    and (can_win(passed, site.rival(), depth - 1) or not can_win(chosen, site.rival(), depth - 1))
}

// Whether the site can be sure of the swarm within `depth` moves, and any response that they're
// owed.
spec fn can_win(position: Game, site: Site, depth: Int) -> Bool {
  decreases max(depth, 0)

  now = responded(position)
  if depth <= 0 { return has_won(now, site) }
  mover = now.mover() else return has_won(now, site)
  if mover == site {
    any target in 0..bee_count {
      now.is_legal(target) and can_win(now.after(target), site, depth - 1)
    }
  } else {
    every target in 0..bee_count {
      if now.is_legal(target) { can_win(now.after(target), site, depth - 1) }
    }
  }
}

// Whether this is the highest score that the site can be sure of.
spec fn is_sure_of(position: Game, site: Site, depth: Int, best: Int) -> Bool {
  every score in 1 - win_score..=win_score {
    (best >= score) == can_force(position, site, depth, score)
  }
}

// Puts the best move first.
fn rank(now: Game, site: Site, moves: [BeeId], depth: Int) -> List<BeeId> {
  proved require depth >= 1 and every target in moves { now.is_legal(target) }
  claim result.size == moves.size
  claim every target in result { moves.has(target) }
  claim every target in moves { is_as_good(now, site, depth, result[0], target) }

  var scored =
    moves.map(target => (target, search(now.after(target), site, depth - 1, -win_score, win_score)))
  spec unsorted = scored
  scored.sort_by(((_, score)) => -score)

  // Each move's score is the most that it's sure of, and the first score is the highest.
  prove every one in unsorted { is_sure_of(now.after(one.0), site, depth - 1, one.1) }
  prove every one in unsorted { one.1 <= scored[0].1 and unsorted.has(scored[0]) }
  scored.map(((target, _)) => target)
}

// The position once the swarm has had any turn that it's owed.
spec fn responded(position: Game) -> Game {
  var next = position
  if next.phase == :respond { next.end_round() }
  next
}

// Whether the site can be sure of a score, `depth` moves on, whatever its rival does.
spec fn can_force(position: Game, site: Site, depth: Int, score: Int) -> Bool {
  decreases max(depth, 0)

  if depth <= 0 { return appraise(position, site) >= score }
  now = responded(position)
  mover = now.mover() else return appraise(now, site) >= score
  if mover == site {
    any target in 0..bee_count {
      now.is_legal(target) and can_force(now.after(target), site, depth - 1, score)
    }
  } else {
    every target in 0..bee_count {
      if now.is_legal(target) { can_force(now.after(target), site, depth - 1, score) }
    }
  }
}

// The score that `site` can be sure of, `depth` moves on. This is minimax with alpha-beta pruning,
// so it only tells scores apart between `floor` and `ceiling`.
fn search(take position: Game, site: Site, depth: Int, floor: Int, ceiling: Int) -> Int {
  proved require depth >= 0 and -win_score <= floor < ceiling <= win_score
  claim -win_score <= result <= win_score
  claim every score in floor + 1..=ceiling {
    (result >= score) == can_force(old position, site, depth, score)
  }

  if depth > 0 and position.phase == :respond { position.end_round() }
  if depth == 0 or position.is_over() { return appraise(position, site) }

  is_own_turn = position.mover() == site
  var low = floor, high = ceiling
  moves = position.moves()
  for at, target in moves {
    invariant -win_score <= low < high <= win_score
    invariant if is_own_turn {
      high == ceiling and low >= floor
    } else {
      low == floor and high <= ceiling
    }

    invariant every goal in floor + 1..=ceiling {
      if is_own_turn {
        (low >= goal)
          == any i in 0..at { can_force(position.after(moves[i]), site, depth - 1, goal) }
      } else {
        (high >= goal)
          == every i in 0..at { can_force(position.after(moves[i]), site, depth - 1, goal) }
      }
    }

    score = search(position.after(target), site, depth - 1, low, high)
    if is_own_turn { low = max(low, score) } else { high = min(high, score) }
    if low >= high { break }
  }

  if is_own_turn { low } else { high }
}

fn appraise(position: Game, site: Site) -> Int {
  claim -win_score < result < win_score

  // A game that's won or lost, or will be before a scout can move again, outweighs any forecast.
  claim (result > 1200) == has_won(responded(position), site)
  claim (result < -1200) == has_won(responded(position), site.rival())
  claim if has_won(position, site) { result == win_score - progress(position) }

  // She favors a position in which her quorum will come, and shuns one in which her rival's will.
  claim if Forecast(position).is_won_by(site) { result > 0 }
  claim if Forecast(position).is_won_by(site.rival()) { result < 0 }

  // Once both scouts have moved, the forecast's first step is certain.
  ahead = Forecast(position)
  certain = ahead.steps[if position.phase == :respond and not position.is_over() { 1 } else { 0 }]
  match certain.outcome() {
    some(:chosen(winner)) if winner == site => win_score - progress(certain)
    some(:chosen(_)) => progress(certain) - win_score
    some(:nightfall) => 0
    none => promise(ahead, site) - promise(ahead, site.rival())
  }
}

// How far the game has gone, so that a scout hurries a win and puts off a loss.
fn progress(position: Game) -> Int { 3 * position.round + Int(position.phase) }

// The peak is squared, so that cascades which peak together are worth more than the same cascades
// one after another. Overshooting the quorum is worth nothing.
fn promise(ahead: Forecast, site: Site) -> Int {
  claim 0 <= result <= 1200

  // A site gets the top scores exactly when it will win, with every dancer who tires counted out.
  // Without the bonus, it can't beat a peak of 18 squared and five rounds of all 43 bees.
  claim (result > 540) == ahead.is_won_by(site)

  proof sum_bounds(ahead.steps[1..], step => Int(step.swarm.head_count(site)), 0, bee_count)
  peak = min(ahead.steps[ahead.peak_step(site)].swarm.head_count(site), quorum)
  turnout = ahead.steps[1..].sum(step => Int(step.swarm.head_count(site)))
  bonus = if ahead.is_within_reach(site) { reach_score - delay_cost * ahead.steps.size } else { 0 }
  peak * peak + turnout + bonus
}

// No win that's still to come scores as much as a win at this moment would.
proof fn later_wins_score_less(position: Game, site: Site, depth: Int, score: Int) {
  require can_force(position, site, depth, score)
  decreases max(depth, 0)
  claim score <= win_score - progress(position)
  claim has_won(position, site) or score < win_score - progress(position)

  if depth > 0 {
    spec now = responded(position)
    if now.mover() is some(mover) {
      prove now.is_legal(now.scout(mover))
      prove every target in 0..bee_count {
        if now.is_legal(target) and can_force(now.after(target), site, depth - 1, score) {
          score < win_score - progress(position)
        }
      } by {
        later_wins_score_less(now.after(target), site, depth - 1, score)
      }
    }
  }
}

// A site can be sure of a score above any forecast's exactly when it can be sure of the swarm, and
// can't avoid one below exactly when its rival can.
proof fn scores_tell_wins(position: Game, site: Site, depth: Int) {
  decreases max(depth, 0)
  claim can_force(position, site, depth, 1201) == can_win(position, site, depth)
  claim can_force(position, site, depth, -1200) == not can_win(position, site.rival(), depth)

  if depth > 0 {
    spec now = responded(position)
    prove every target in 0..bee_count {
      if now.is_legal(target) {
        next = now.after(target)
        can_force(next, site, depth - 1, 1201) == can_win(next, site, depth - 1)
          and can_force(next, site, depth - 1, -1200) == not can_win(next, site.rival(), depth - 1)
      }
    } by {
      if now.is_legal(target) { scores_tell_wins(now.after(target), site, depth - 1) }
    }
  }
}
