// What the Bell Tower's scout makes of a forecast, before it's put into words.
import ./forecast { Forecast }
import ./game { quorum }

pub type Remark =
  | will_win(round: Int)
  | will_lose(round: Int)
  | no_dancers
  | dead_heat(round: Int)
  | too_many_tire(shortfall: Int, round: Int)
  | falls_short(shortfall: Int, round: Int)

pub fn about(ahead: Forecast) -> Remark {
  spec last = ahead.steps.size - 1
  spec is_open = not ahead.is_won_by(:tower) and not ahead.is_won_by(:oak)

  // She announces a quorum exactly when it will come, with every dancer who tires counted out.
  claim (result is :will_win(_)) == ahead.is_won_by(:tower)
  claim (result is :will_lose(_)) == ahead.is_won_by(:oak)
  claim if last > 0 and result is :will_win(round) | :will_lose(round) {
    ahead.step_of(round) == last
  }

  claim (result is :no_dancers) == (is_open and ahead.heads(:tower, 0) == 0)

  claim if last > 0 and result is :dead_heat(round) {
    step = ahead.step_of(round)
    1 <= step <= last
      and ahead.heads(:tower, step) >= 18
      and ahead.heads(:tower, step) == ahead.heads(:oak, step)
  }

  // A shortfall is that of her best round, and she blames it on those who'll tire exactly when
  // they'd have made it up.
  claim if last > 0
      and result is :too_many_tire(shortfall, round) | :falls_short(shortfall, round) {
    step = ahead.step_of(round)
    step >= 1
      and ahead.is_first_high(:tower, step)
      and shortfall == 18 - ahead.heads(:tower, step)
      and shortfall > 0
      and (result is :too_many_tire(_, _))
        == (shortfall <= ahead.steps[..step].sum(past => Int(past.swarm.tiring(:tower))))
  }

  peak = ahead.peak(:tower)
  shortfall = quorum - peak.total()
  if ahead.is_within_reach(:tower) {
    :will_win(peak.round)
  } else if ahead.is_within_reach(:oak) {
    :will_lose(ahead.peak(:oak).round)
  } else if peak.dancing == 0 {
    :no_dancers
  } else if shortfall <= 0 {
    :dead_heat(peak.round)
  } else if shortfall <= peak.tiring {
    :too_many_tire(shortfall, peak.round)
  } else {
    :falls_short(shortfall, peak.round)
  }
}
