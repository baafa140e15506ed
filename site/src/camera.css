#camera { height: 100%; container-type: size }

/* The camera aims by shares of this element, so it must have exactly the picture's shape. */
#camera :global(.zoomable-picture) { width: min(100cqw, 100cqh * 1600 / 740); margin: auto }

.stacked :global(.zoomable-buttons) { flex-direction: column }
