.sapwood { fill: var(--sapwood) }
.heartwood { fill: #96531a; opacity: 0.32 }
.pointed-ring { fill: none; stroke: var(--pointed) }

.measuring-line {
  fill: #fffaf0;
  stroke: #33200f;
  stroke-width: 0.7;
  stroke-linejoin: round;
  paint-order: stroke;
  font-weight: 700;
  text-rendering: geometricPrecision;
}
.measuring-line text { stroke-width: 0.22em }
