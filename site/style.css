@import "stet/look";

@palette { color: #9a4a1e; gray: warm }

:root {
  --font-heading: "Iowan Old Style", "Palatino Linotype", Palatino, Georgia, "Liberation Serif", serif;
  --paper: #f7efdf;
  --paper-shade: #ecdfc6;
  --rule: #d6c4a3;
  --ink: #33241a;
  --faded-ink: #6f5b48;
  --night: #241a15;
  --agreed: #2f6f2c;
  --pointed: #0f7fa8;
  --lamplight: #ffd27a;
  --sapwood: #fdf0c8;
}

body { background: var(--paper); color: var(--ink) }
h1, h2, h3 { font-family: var(--font-heading); color: var(--ink); letter-spacing: 0 }

/* The plan, the notebook, the chain and the tags on the beams all take their colors from these. */
.tone-undated { --tone: #7a523340 }
.tone-unexplained { --tone: #6f5b48 }
.tone-as_told { --tone: #3b7a3f }
.tone-older { --tone: #2f5f9e }
.tone-added { --tone: #b06409 }
.tone-cant_tell { --tone: #0a7c86 }
.tone-repair { --tone: #c02647 }
.tone-reused { --tone: #7a45a8 }
