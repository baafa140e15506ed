@import "stet/look";

@palette { color: #9a4a1e; gray: warm }

:root {
  --font-heading: "Iowan Old Style", "Palatino Linotype", Palatino, Georgia, "Liberation Serif", serif;
  --paper: #f7efdf;
  --paper-shade: #ecdfc6;
  --rule: #d6c4a3;
  --ink: #33241a;
  --faded-ink: #6f5b48;
  --night: #241a15;
  --lamplight: #ffd27a;
}

body { background: var(--paper); color: var(--ink) }
