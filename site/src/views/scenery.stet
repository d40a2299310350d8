// The sky, the branch and the two nest sites. The sun crosses the sky as the rounds go by.
import math { pi }
import ../bee { Site }
import ../game { last_round }
import ./geometry { entrance_of, scene_height, scene_width }

// Each is an x, a y and an angle.
const leaves = [
  (40, 24, 60), (75, 24, -25), (130, 36, 100), (185, 34, -20), (215, 46, 125), (330, 44, -40),
  (465, 48, -150), (610, 48, -30), (775, 48, 50), (800, 40, -40), (870, 36, 75), (930, 28, -25),
  (965, 26, 40),
]

table time_of_day(round: Int) -> Literal {
  1..=4   => "morning"
  5..=14  => "midday"
  15..=20 => "afternoon"
  21..=24 => "dusk"
  else    => "night"
}

// The backdrop runs past the viewBox on every side, so that it fills a frame of any shape.
pub view Scenery(round: Int) {
  live sun_angle = pi * F64(round + 4) / F64(last_round + 5)
  live sun_x = 500.0 - 480.0 * @sun_angle.cos()
  live sun_y = 690.0 - 680.0 * @sun_angle.sin()

  <g class={time_of_day(round)} aria-hidden="true">
    <linearGradient id="sky" gradientUnits="userSpaceOnUse" x2="0" y2={scene_height}>
      <stop class="zenith" offset="0"/>
      <stop class="horizon" offset="0.85"/>
    </linearGradient>
    <rect
      x={-scene_width}
      y={-scene_height}
      width={3 * scene_width}
      height={3 * scene_height}
      fill="url(#sky)"
    />
    <g class="sun" style.transform="translate({@sun_x}px, {@sun_y}px)">
      <circle r="78" opacity="0.2"/>
      <circle r="54" opacity="0.3"/>
      <circle r="34"/>
    </g>
    <g class="land">
      <path
        fill="#a9c58f"
        d="M-1000 640 Q-500 560 -100 650 Q120 580 380 665 T760 650 T1200 640 T2000 620 V1500 H-1000Z"
      />
      <path
        fill="#7fa866"
        d="M-1000 700 Q-300 740 60 700 Q250 675 500 715 Q780 670 1050 705 T2000 700 V1500 H-1000Z"
      />
      <Oak/>
      <Tower/>
      <path
        fill="#5f8c4e"
        d="M-1000 740 Q-200 760 150 735 Q500 760 800 735 T2000 745 V1500 H-1000Z"
      />
    </g>
    <text class="sign" x="256" y="726">{Site.oak.title}</text>
    <text class="sign" x="754" y="726" text-anchor="end">{Site.tower.title}</text>
  </g>
}

pub view Branch(round: Int) {
  <g class="land {time_of_day(round)}" aria-hidden="true">
    <path
      fill="#5b3d28"
      d="M-1000 -250 L0 -4 Q250 40 500 44 Q800 46 1080 0 Q800 68 500 72 Q250 72 0 38 L-1000 -180Z"
    />
    for i, (x, y, angle) in leaves key i {
      <path
        fill={if i % 2 == 0 { "#5d9147" } else { "#7fb158" }}
        transform="translate({x} {y}) rotate({angle})"
        d="M0 0 Q26 -22 62 0 Q26 22 0 0"
      />
    }
  </g>
}

view Oak() {
  <g transform="translate({entrance_of(:oak).x} {entrance_of(:oak).y})">
    <path fill="#6b482d" d="M-42 76 Q-20 50 -26 -10 L-48 -60 H48 L26 -10 Q20 50 44 76Z"/>
    <g fill="#d98a1f">
      <circle cx="-62" cy="-62" r="36"/>
      <circle cx="58" cy="-60" r="34"/>
      <circle cy="-82" r="48"/>
    </g>
    <g fill="#f4ad33">
      <circle cx="-42" cy="-96" r="36"/>
      <circle cx="6" cy="-116" r="36"/>
      <circle cx="42" cy="-88" r="30"/>
    </g>
    <ellipse rx="12" ry="18" fill="#21140c" stroke="#8b6440" stroke-width="4"/>
  </g>
}

view Tower() {
  <g transform="translate({entrance_of(:tower).x} {entrance_of(:tower).y})">
    <path fill="#dcd2bf" d="M30 72 H112 V130 H30Z"/>
    <path fill="#2f74b0" d="M30 42 H96 L122 76 H30Z"/>
    <path fill="#f3ebda" d="M-34 -36 H34 V130 H-34Z"/>
    <path fill="#d3c8b2" d="M20 -36 H34 V130 H20Z M-38 28 H38 V35 H-38Z"/>
    <path fill="#3f93d8" d="M-44 -34 L0 -112 L44 -34Z"/>
    <path
      fill="#1e2733"
      d="M-15 20 V-8 A15 15 0 0 1 15 -8 V20Z M-10 130 V98 A10 10 0 0 1 10 98 V130Z"
    />
    <path fill="#d9b45a" d="M-9 10 Q-6 6 -6 -2 A6 6 0 0 1 6 -2 Q6 6 9 10Z"/>
  </g>
}
