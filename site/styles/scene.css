/* The picture of the cathedral. Each season sets the colors of the sky, the ground and the roofs. */

.scene {
  --sky: light-dark(#a9d2ee, #14223c);
  --horizon: light-dark(#f6f1df, #41445a);
  --lawn: light-dark(#a9bd7c, #33422f);
  --leaves: light-dark(#5f9450, #35603a);
  --roof: light-dark(#6f8190, #3f4b5a);
  --stone: light-dark(#ecdcb8, #8d8470);
  --joint: light-dark(#a8936a, #554e40);
  position: relative;
  display: grid;
  grid-template-columns: 255px minmax(0, 1fr);
  overflow: hidden;
  background: linear-gradient(var(--sky), var(--horizon) 90%);
}

.scene[data-season=spring] { --lawn: light-dark(#aecb80, #364a30); --leaves: light-dark(#f0bcc9, #96687a) }
.scene[data-season=autumn] { --lawn: light-dark(#bfb574, #47432b); --leaves: light-dark(#d9822f, #94561f); --horizon: light-dark(#f9e2c0, #54424a) }

.scene[data-season=winter] {
  --sky: light-dark(#8fa3bb, #151b27);
  --horizon: light-dark(#dde5ee, #39445a);
  --lawn: light-dark(#fbfdff, #6d7a90);
  --leaves: transparent;
  --roof: light-dark(#f4f8fc, #aab6c8);
}

.scene > svg { align-self: end; width: 100%; height: auto; max-height: 232px; overflow: visible }
.scene text { fill: var(--foreground); font-size: 10px; text-anchor: middle; opacity: 0.8 }

/* Snow */

.scene[data-season=winter]::after {
  content: "";
  position: absolute;
  inset: -240px 0 0;
  background:
    radial-gradient(circle at 20% 30%, #fff 1.5px, transparent 2px) 0 0 / 71px 60px,
    radial-gradient(circle at 70% 60%, #fff 1px, transparent 1.6px) 0 0 / 47px 80px;
  pointer-events: none;
}

@media (prefers-reduced-motion: no-preference) {
  .scene[data-season=winter]::after { animation: snowfall 7s linear infinite }
  .masons .arm { transform-origin: 3px -14px; animation: trowel 0.7s ease-in-out infinite alternate }
}

/* Both patterns of flakes repeat within 240px, so the loop has no seam. */
@keyframes snowfall { to { transform: translateY(240px) } }
@keyframes trowel { to { rotate: 45deg } }

/* The building */

.lawn { fill: var(--lawn) }
.leaves { fill: var(--leaves); opacity: 0.92 }
.trunk { fill: none; stroke: light-dark(#6b5238, #8d7960); stroke-width: 1.8; stroke-linecap: round }
.roof { fill: var(--roof); stroke: light-dark(#566573, #2b333e); stroke-width: 0.6 }
.stone, .pier, .course { fill: var(--stone); stroke: var(--joint); stroke-width: 0.8 }
.pier { fill: color-mix(in srgb, var(--stone) 80%, var(--joint)) }
.balustrade { stroke: var(--joint); stroke-width: 4; stroke-dasharray: 2 2 }
.door { fill: light-dark(#5d4632, #2d2419) }
.glass { fill: light-dark(#47598c, #e0ac52); stroke: var(--joint) }
.tracery { fill: none; stroke: var(--stone); stroke-width: 1.1 }
.petal { fill: #b5485a; stroke: var(--stone); stroke-width: 1 }

/* The works */

.lift { --tube: light-dark(#2c3848, #e3eaf5) }
.lift .netting { fill: light-dark(#ffffff59, #10141c66) }
.lift .pole { stroke: var(--tube); stroke-width: 1.4 }
.lift .brace { stroke: var(--tube); stroke-width: 0.6 }
.lift .plank { stroke: #c9822e; stroke-width: 2.6 }
[data-season=winter] .lift[data-stage=standing] .netting { fill: light-dark(#d3e6f5bb, #5b7391aa) }

.lift:not([data-stage=standing]) .netting { fill: none }
.lift:not([data-stage=standing]) path { stroke: var(--tube); stroke-dasharray: 4 3 }
.lift[data-stage=going_up] { --tube: var(--going-up) }
.lift[data-stage=coming_down] { opacity: 0.55 }

.masons :is(.legs, .arm) { stroke: #23304a; stroke-width: 2.4; stroke-linecap: round }
.masons .vest { fill: #1fa874; stroke: #fff; stroke-width: 0.6 }
.masons.mortar .vest { fill: #f26a1b }
.masons .face { fill: #dba37c }
.masons .helmet { fill: #ffd21f; stroke: #7a6200; stroke-width: 0.5 }

.hessian { fill: #c79552; stroke: #7d5722; stroke-width: 0.8 }
[data-season=winter] .hessian { fill: #e8695f; stroke: #a81810 }

.bunting { fill: #8a4fc4; stroke: #fff; stroke-width: 0.6 }
.bunting :nth-child(2n) { fill: #f3c531 }

/* The caption */

.caption {
  z-index: 1;
  display: flex;
  flex-direction: column;
  gap: 6px;
  align-self: start;
  margin: 12px 0 0 12px;
  padding: 10px 12px;
  border-radius: 8px;
  background: color-mix(in srgb, var(--sheet) 86%, transparent);
}

.caption h2 { margin: 0; font-size: 17px; letter-spacing: 0 }
.player { display: flex; gap: 8px; align-items: center }
.player input { flex: 1; min-width: 0 }

/* A fixed limit keeps the timeline from moving under the pointer as the list grows. */
.diary { max-height: 6.2rem; margin: 0; padding: 0; overflow-y: auto; font-size: 12px; line-height: 1.55; list-style: none }
.diary li { margin: 0; overflow-wrap: anywhere }
.diary li:first-child { color: var(--muted-foreground) }

@media (width >= 700px) {
  .scene { min-height: 205px }
}

@media (width < 700px) {
  .scene { grid-template-columns: minmax(0, 1fr) }
  .caption { order: 1; margin: 0; border-radius: 0; background: var(--sheet) }
  .diary { height: 3.6rem }
}
