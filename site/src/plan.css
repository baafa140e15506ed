.plan { display: block; width: 100%; max-width: 30rem; margin-inline: auto }

/* A low window gets a smaller plan, so that the list of rooms still fits beside the house. */
@media (min-width: 60.01rem) and (min-height: 35.01rem) {
  .plan { max-height: max(7rem, 100vh - 37.5rem) }
}

.floor { fill: color-mix(in srgb, var(--tone) 30%, white); transition: fill 0.8s }
.floor.tone-undated { fill: #fffaf0 }

.timber { stroke: var(--tone); stroke-width: 20; transition: stroke 0.8s }
.timber.cellar { stroke-dasharray: 40 14 }
.timber.picked { stroke-width: 34 }
.timber.picked.tone-undated { stroke: var(--faded-ink) }

.walls { fill: none; stroke: var(--ink); stroke-width: 14 }
.opening { stroke: var(--paper); stroke-width: 17 }
.door { fill: none; stroke: var(--ink); stroke-width: 4 }

text { font: 44px var(--font-heading); text-anchor: middle; fill: var(--ink) }
.year rect { fill: #fffaf0; stroke: var(--ink); stroke-width: 3 }
.year text { font-size: 56px; font-weight: 700 }
.year .span { font-size: 50px }
.year .to { font-size: 36px; font-weight: 400 }

/* Forced colors leave the plan's ink alone, so it brings its own paper. */
@media (forced-colors: active) {
  .plan { forced-color-adjust: none; background: #fffaf0 }
}
