.scene { grid-area: house; position: relative; min-height: 0; overflow: clip; background: var(--night) }

.picture { overflow: visible }

.step-back { position: absolute; top: 0.75rem; left: 0.75rem }

.wing, .fitting { transition: opacity 0.9s, visibility 0.9s }
.unbuilt { opacity: 0.07 }
.absent { opacity: 0; visibility: hidden }
