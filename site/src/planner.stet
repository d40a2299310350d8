// The search for a good move, which both the rival scout and the hints use.
import random
import ./bee { Site }
import ./cluster { BeeId }
import ./forecast { Forecast }
import ./game { Game, quorum }

// A scout looks `depth` moves ahead, and picks at random from her `shortlist` best.
pub data Skill { depth: Int, shortlist: Int = 1 } where depth >= 1 and shortlist >= 1

// A win outweighs any forecast, and a quorum that's within reach outweighs any mere peak.
const win_score = 100_000
const reach_score = 700
const delay_cost = 80

// The same seed always gives the same choice.
pub fn choose(now: Game, skill: Skill, seed: Int = 0) -> BeeId? {
  // She always moves when it's her turn, and never cheats.
  claim (result is none) == (now.mover() is none)
  claim if result is some(target) { now.is_legal(target) }

  site = try now.mover()
  var rng = random.new(seed), moves = now.moves()
  rng.shuffle(edit moves)
  ranked = rank(now, site, moves, skill.depth)
  if now.after(ranked[0]).is_over() { return ranked[0] }
  ranked[rng.below(min(skill.shortlist, ranked.size))]
}

// Puts the best move first.
fn rank(now: Game, site: Site, moves: [BeeId], depth: Int) -> List<BeeId> {
  claim result.size == moves.size
  claim every target in result { moves.has(target) }

  var scored =
    moves.map(target => (target, search(now.after(target), site, depth - 1, -win_score, win_score)))
  scored.sort_by(((_, score)) => -score)
  scored.map(((target, _)) => target)
}

// The score that `site` can be sure of, `depth` moves on. This is minimax with alpha-beta pruning,
// so it only tells scores apart between `floor` and `ceiling`.
fn search(take position: Game, site: Site, depth: Int, floor: Int, ceiling: Int) -> Int {
  if depth > 0 and position.phase == :respond { position.end_round() }
  if depth == 0 or position.is_over() { return appraise(position, site) }

  is_own_turn = position.mover() == site
  var low = floor, high = ceiling
  for target in position.moves() {
    score = search(position.after(target), site, depth - 1, low, high)
    if is_own_turn { low = max(low, score) } else { high = min(high, score) }
    if low >= high { break }
  }

  if is_own_turn { low } else { high }
}

fn appraise(position: Game, site: Site) -> Int {
  match position.outcome() {
    some(:chosen(winner)) if winner == site => win_score - progress(position)
    some(:chosen(_)) => progress(position) - win_score
    some(:nightfall) => 0
    none => {
      ahead = Forecast(position)
      promise(ahead, site) - promise(ahead, site.rival())
    }
  }
}

// How far the game has gone, so that a scout hurries a win and puts off a loss.
fn progress(position: Game) -> Int { 3 * position.round + Int(position.phase) }

// The peak is squared, so that cascades which peak together are worth more than the same cascades
// one after another. Overshooting the quorum is worth nothing.
fn promise(ahead: Forecast, site: Site) -> Int {
  peak = min(ahead.steps[ahead.peak_step(site)].swarm.head_count(site), quorum)
  turnout = ahead.steps[1..].sum(step => Int(step.swarm.head_count(site)))
  bonus = if ahead.is_within_reach(site) { reach_score - delay_cost * ahead.steps.size } else { 0 }
  peak * peak + turnout + bonus
}
