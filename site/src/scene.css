.scene { grid-area: house; position: relative; min-height: 0; overflow: clip; background: var(--night) }

.picture { overflow: visible }
