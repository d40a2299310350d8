.coat { fill: var(--coat); stroke: #21150e; stroke-width: 1.2; transition: fill 0.4s }
.stripes { fill: none; stroke: #21150e; stroke-width: 3.6 }
.feelers { fill: none; stroke: var(--coat); stroke-width: 1.6; stroke-linecap: round }
.wings { fill: #fff; opacity: 0.26; transition: opacity 0.4s, scale 0.4s }
.eye { fill: #21150e }
.tag { fill: var(--cream) }
.threshold { fill: #21150e; font-size: 18px; font-weight: 800; text-anchor: middle }
.heading { transition: rotate 0.5s }
.arc { fill: none; stroke: var(--coat); stroke-width: 4.5; stroke-linecap: round }

.undecided { --coat: #a68a66 }

.resting { --coat: #6f6862 }
.resting .wings { opacity: 0.12; scale: 0.65 1 }
.resting .tag { fill: #aaa298 }
.snore { fill: #d9d0c4; font-size: 20px; font-style: italic; font-weight: 700 }

/* A dancer faces the site that she's promoting, so the sides differ by more than color. */
.dancing, .scout { --coat: var(--site) }
.dancing.oak .heading { rotate: -115deg }
.dancing.tower .heading { rotate: 115deg }
.dancing .wings, .scout .wings { opacity: 0.75 }
.dancing .body { animation: waggle 1.6s var(--beat, 0s) infinite }
.glow { fill: var(--site-deep) }
.ripple { fill: var(--site); opacity: 0; animation: ripple 0.9s ease-out }

.badge-disc { fill: var(--site-deep); stroke: #fff; stroke-width: 3 }
.pennant { fill: var(--site); stroke: #fff; stroke-width: 2.5; stroke-linejoin: round }

@keyframes waggle {
  0%, 56%, 100% { rotate: 0deg }
  8%, 24%, 40% { rotate: -13deg }
  16%, 32%, 48% { rotate: 13deg }
}

@keyframes ripple {
  from { opacity: 0.8 }
  to { scale: 2.1 }
}
