.beam { cursor: pointer; outline: none }

.halo { fill: none; stroke: transparent; stroke-width: 7 }
.beam:hover .halo, .beam:focus-visible .halo { stroke: white }
.beam.picked .halo { stroke: transparent }
