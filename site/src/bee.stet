// How one bee makes up her mind.

pub const dance_rounds = 4

pub table Site | title: Str   | nickname: Str {
  oak          | "Hollow Oak" | "Oak"
  tower        | "Bell Tower" | "Tower"
}

pub fn Site.rival(self) -> Site {
  claim result != self

  if self == :oak { :tower } else { :oak }
}

// How many dancing neighbors it takes to recruit a bee.
pub type Threshold = Int where 1 <= it <= 3

pub type DanceLeft = Int where 1 <= it <= dance_rounds

// A mood has room for just one site, so no bee can support both.
pub type Mood = undecided | dancing(site: Site, rounds: DanceLeft) | resting

pub fn Mood.supports(self, site: Site) -> Bool { self is :dancing(chosen, _) and chosen == site }

// Whether this round is the last of her dance for the site.
pub fn Mood.is_tiring(self, site: Site) -> Bool { self is :dancing(chosen, 1) and chosen == site }

// How many of a bee's neighbors are dancing for each site.
pub data Pressure { oak: Size, tower: Size }

pub fn Pressure.toward(self, site: Site) -> Size {
  if site == :oak { @oak } else { @tower }
}

// Her mood a round later.
pub fn Mood.next(self, threshold: Threshold, pressure: Pressure) -> Mood {
  // An undecided bee joins a site exactly when it meets her threshold and outnumbers its rival.
  claim every site: Site {
    if self == :undecided {
      result.supports(site)
        == (pressure.toward(site) >= threshold
          and pressure.toward(site) > pressure.toward(site.rival()))
    }
  }

  claim if self == :undecided and pressure.oak == pressure.tower { result == :undecided }
  claim if self == :undecided { result is :undecided | :dancing(_, 4) }

  // No amount of pressure turns a dancer, keeps her going, or recruits a bee in her round of rest.
  claim if self is :dancing(site, rounds) {
    if rounds == 1 {
      result == :resting
    } else {
      result is :dancing(same, left) and same == site and left == rounds - 1
    }
  }

  claim if self == :resting { result == :undecided }

  match self {
    :dancing(site, rounds) if rounds > 1 => :dancing(site, rounds - 1)
    :dancing(_, _) => :resting
    :resting => :undecided
    :undecided => persuaded(threshold, pressure)
  }
}

fn persuaded(threshold: Threshold, pressure: Pressure) -> Mood {
  if pressure.oak == pressure.tower { return :undecided }
  louder: Site = if pressure.oak > pressure.tower { :oak } else { :tower }
  if pressure.toward(louder) >= threshold { :dancing(louder, dance_rounds) } else { :undecided }
}

// Her mood after a site's scout lands beside her. The scout gives a rival's dancer a stop signal,
// and dances for any other bee, though one who's resting takes no notice.
pub fn Mood.visited_by(self, scout: Site) -> Mood {
  claim if @supports(scout.rival()) { result == :resting }
  claim if self == :undecided or @supports(scout) { result == :dancing(scout, 4) }
  claim if self is :resting { result == self }

  match self {
    :resting => self
    :dancing(site, _) if site != scout => :resting
    else => :dancing(scout, dance_rounds)
  }
}

pub proof fn supports_one_site_at_most(mood: Mood) {
  claim not (mood.supports(:oak) and mood.supports(:tower))
}
