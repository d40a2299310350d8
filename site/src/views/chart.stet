// The head counts round by round, past and forecast. The Oak's bars rise and the Tower's hang,
// and each band of a bar is one cascade.
import ../attention
import ../bee { Site }
import ../cascades { Census }
import ../game { quorum }
import ../session
import ../words

const width = 368.0
const height = 226.0
const middle = height / 2.0
const margin = 44.0

// The bars leave a lane down the middle for the rounds' numbers.
const lane = 9.0
const longest_bar = 90.0
const total_room = 15.0
const rounds_shown = 11
const fewest_columns = 7

// Where a head count falls, on a chart that has room for `most`.
fn level(site: Site, count: Int, most: Int) -> F64 {
  offset = lane + longest_bar * F64(count) / F64(most)
  if site == :oak { middle - offset } else { middle + offset }
}

// A total goes just past its bar's tip, or past the quorum's line if that would cross it.
fn total_baseline(site: Site, count: Int, most: Int) -> F64 {
  (tip, line) = (level(site, count, most), level(site, quorum, most))
  edge = if count < quorum and (tip - line).abs() < total_room { line } else { tip }
  if site == :oak { edge - 3.0 } else { edge + 11.0 }
}

pub view Chart() {
  live all = cascades.follow(session.shown.moments + attention.outlook.steps)
  live shown: List<Census> = if session.now.is_over() {
    @all
  } else {
    @all[max(0, @all.size - rounds_shown)..]
  }

  live most =
    max(quorum, @shown.flat_map(census => Site.all.map(site => census.total(site))).max() else 0)
  live pitch = (width - margin) / F64(max(fewest_columns, @shown.size))
  live own_site = if session.is_persons_turn { session.now.mover() else :oak } else { Site.oak }

  <header>
    <h2>"Cascades"</h2>
    <small>
      if session.now.is_over() { "The whole day" } else { "Faded bars: if no scout steps in" }
    </small>
  </header>
  <svg
    viewBox="0 0 {width} {height}"
    class.crowded={@shown.size > 17}
    role="img"
    aria-label="Head counts by round"
    aria-describedby="peak"
  >
    <text class="label" y={middle + 4.0}>"round"</text>
    for site in Site.all {
      y = level(site, quorum, @most)
      <line class="quorum {site.name}" x1={margin} x2={width} y1={y} y2={y}/>
      <text class="label" y={y + 3.0}>"quorum"</text>
    }
    for i, census in @shown {
      <g
        class="column"
        class.forecast={not session.now.is_over() and census.round >= session.now.round}
        class.current={not session.now.is_over() and census.round == session.now.round}
        transform="translate({margin + @pitch * (F64(i) + 0.5)} 0)"
      >
        <text class="round" y={middle + 4.0}>"{census.round}"</text>
        for site in Site.all {
          <Bar census={census} site={site} most={@most} breadth={@pitch * 0.8}/>
        }
      </g>
    }
  </svg>
  <p id="peak">{words.about_peak(attention.outlook, @shown, @own_site)}</p>
}

view Bar(census: Census, site: Site, most: Int, breadth: F64) {
  live bands = census.for_site(site)

  <g class="bar {site.name}">
    for i, band in @bands key band.began {
      below = @bands[..i].sum(older => older.size)
      (from, to) = (level(site, below, most), level(site, below + band.size, most))
      <rect
        class="shade-{band.began % 3}"
        x={-breadth / 2.0}
        y={min(from, to)}
        width={breadth}
        height={(to - from).abs()}
        rx="2"
      />
    }
    if not @bands.is_empty() {
      <text class="total" y={total_baseline(site, census.total(site), most)}>
        "{census.total(site)}"
      </text>
    }
  </g>
}
