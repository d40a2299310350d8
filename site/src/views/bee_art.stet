// The drawings of a bee and a scout. Each is centered on the origin.
import ../bee { Mood, Site, Threshold }

pub fn mood_class(mood: Mood) -> Literal {
  match mood {
    :undecided => "undecided"
    :dancing(:oak, _) => "dancing oak"
    :dancing(:tower, _) => "dancing tower"
    :resting => "resting"
  }
}

// She wears her threshold on a tag, as bees do in a study, and her ring has an arc for each round
// that's left of her dance.
pub view TaggedBee(mood: Mood, threshold: Threshold) {
  <g class="figure {mood_class(mood)}">
    if mood is :dancing(_, rounds) {
      <circle class="ripple" r="33"/>
      <circle class="glow" r="33"/>
      for arc in 0..rounds {
        <path class="arc" d="M4.6 -32.7 A33 33 0 0 1 32.7 -4.6" transform="rotate({90 * arc})"/>
      }
    }
    <g class="heading"><Body/></g>
    <circle class="tag" r="11"/>
    <text class="threshold" y="6">"{threshold}"</text>
    if mood is :resting { <text class="snore" x="-30" y="-12">"z"</text> }
  </g>
}

pub view Scout(site: Site) {
  <g class="scout {site.name}" transform={if site == :oak { "scale(1 1)" } else { "scale(-1 1)" }}>
    <path class="pennant" d="M4 -12 V-44 L-22 -35 L4 -25"/>
    <circle class="badge-disc" r="18"/>
    <g transform="rotate(180) scale(0.56)"><Body/></g>
  </g>
}

pub view Flyer(site: Site) {
  <g class="dancing {site.name}"><g class="heading"><Body/></g></g>
}

view Body() {
  <g class="body">
    <path class="feelers" d="M-3 -22 Q-4 -29 -10 -29 M3 -22 Q4 -29 10 -29"/>
    <path class="coat" d="M0 -6 C19 -4 17 22 0 30 C-17 22 -19 -4 0 -6"/>
    <path class="stripes" d="M-13 12 Q0 17 13 12 M-9 20.5 Q0 25 9 20.5"/>
    <path
      class="wings"
      d="M-4 -7 C-26 -16 -36 4 -26 9 C-20 12 -10 4 -4 -7 M4 -7 C26 -16 36 4 26 9 C20 12 10 4 4 -7"
    />
    <ellipse class="coat" cy="-17" rx="9.5" ry="8"/>
    <circle class="eye" cx="-5" cy="-19" r="2.4"/>
    <circle class="eye" cx="5" cy="-19" r="2.4"/>
    <circle class="coat" cy="-2" r="12"/>
  </g>
}
