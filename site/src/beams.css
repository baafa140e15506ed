.beam { cursor: pointer; outline: none }

.halo { fill: none; stroke: transparent; stroke-width: 7 }
.beam:is(:hover, :focus-visible, .picked) .halo { stroke: white }
.beam.picked.near .halo { stroke: transparent }
.glow { pointer-events: none }

.beam.ready:not(.picked, :hover, :focus-visible) .halo { stroke: var(--lamplight); stroke-width: 11 }
.beam.out_of_reach:not(.picked, :hover) .shadow { opacity: 0.42 }
.shadow { fill: #1c120b; opacity: 0 }

.oak-tag { --tone: #7a5233 }
:is(.tag, .oak-tag) rect { fill: var(--tone); stroke: var(--paper); stroke-width: 3 }
:is(.tag, .oak-tag) text { font-size: 38px; font-weight: 700; text-anchor: middle; fill: white; text-rendering: geometricPrecision }
.tag .to { font-size: 24px; font-weight: 400 }
