<svg xmlns="http://www.w3.org/2000/svg" viewBox="-32 -32 64 64">
  <circle r="32" fill="#33231a"/>
  <ellipse cy="7" rx="13" ry="19" fill="#ffb627"/>
  <path d="M-13 5h26M-11 16h22" stroke="#33231a" stroke-width="5"/>
  <circle cy="-18" r="7" fill="#ffb627"/>
  <path d="M0-10Q-34-14-24 6Q-12 8 0-10Q34-14 24 6Q12 8 0-10" fill="#fff" opacity=".8"/>
</svg>
