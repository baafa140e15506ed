.beam { cursor: pointer; outline: none }

.halo { fill: none; stroke: transparent; stroke-width: 7 }
.beam:hover .halo, .beam:focus-visible .halo { stroke: white }
.beam.picked .halo { stroke: transparent }

.beam.ready:not(.picked, :hover, :focus-visible) .halo { stroke: var(--lamplight); stroke-width: 11 }
.beam.out_of_reach:not(.picked, :hover) .shadow { opacity: 0.42 }
.shadow { fill: #1c120b; opacity: 0 }

.tag rect { fill: var(--tone); stroke: var(--paper); stroke-width: 3 }
.tag text { font-size: 38px; font-weight: 700; text-anchor: middle; fill: white; text-rendering: geometricPrecision }
