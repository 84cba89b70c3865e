/* The timeline. Its views give weeks and rows from layout.stet, and these rules scale them. */

.timeline { --row: 17px; --names: 116px; --ruler: 42px; overflow: hidden }
.scroller { overflow-x: auto; scroll-padding-left: var(--names) }

.chart {
  position: relative;
  width: calc(100% * var(--zoom));
  min-width: calc(var(--names) + var(--plan-weeks) * var(--zoom) * 5px);
  font-size: 11px;
  user-select: none;
}

.timed {
  position: absolute;
  top: 0;
  bottom: 0;
  left: calc(100% * var(--from) / var(--plan-weeks));
  width: calc(100% * (var(--to) - var(--from)) / var(--plan-weeks));
}

/* These four variables are a Band, in layout.stet. */
.leveled {
  top: auto;
  bottom: calc((var(--lowest) - 1 + var(--raised)) * var(--row));
  height: calc((var(--highest) - var(--lowest) + 1 + var(--taller)) * var(--row));
}

.backdrop { position: absolute; inset: 0 0 0 var(--names) }
.winter, .legend .frost { background: var(--frost) }
.year-line { border-left: 1px solid color-mix(in srgb, var(--steel) 35%, transparent) }

.playhead { top: 22px; background: linear-gradient(var(--primary) 0 0) 50% / 1.5px 100% no-repeat }

.playhead::before {
  content: "";
  position: absolute;
  left: calc(50% - 6px);
  border: 6px solid transparent;
  border-top: 8px solid var(--primary);
}

/* Layers. A click goes to the topmost thing that takes the pointer, and these rules alone decide both. */

.chart { isolation: isolate }
.backdrop, .track > div, .bar span, .links { pointer-events: none }
.bar .handle, .closure .tag { pointer-events: auto }

/* From the bottom up. Beneath them all, in the page's order, are scaffolds, gaps and closures' outlines. */
.backdrop.over-lanes, .closure.selected::before, .closure.selected > .handle { z-index: 1 }
.closure :is(.shade, .name) { z-index: 2 }
.closure.selected :is(.shade, .name) { z-index: 3 }
.job, .gap.over-closures { z-index: 4 }
.job.selected { z-index: 5 }
.bar.held, .job:focus-visible, .links { z-index: 6 }
.lane-name { z-index: 7 }

/* A selected closure rises part by part, even while it's held, so that its outline covers no other's shade. */
.closure.selected { z-index: auto }

/* Lanes */

.lane { display: grid; grid-template-columns: var(--names) 1fr; border-bottom: 1px solid var(--rule) }
.track { position: relative; height: calc(var(--rows) * var(--row)) }

.lane-name {
  position: sticky;
  left: 0;
  display: flex;
  align-items: end;
  justify-content: space-between;
  padding: 0 5px 0 12px;
  background: var(--sheet);
}

.lane-name b { align-self: center; font: 600 13px/1.15 var(--font-heading) }
.heights { flex: none; margin: 0; padding: 0; list-style: none; color: var(--muted-foreground) }
.heights li { margin: 0; font-size: 9px; line-height: calc((1 + var(--taller)) * var(--row)); text-align: right }

.ruler .track { height: var(--ruler); cursor: col-resize }
.year { padding: 3px 7px; color: var(--muted-foreground); font-size: 12px; white-space: nowrap }
.year b { margin-right: 4px; color: var(--foreground); font: 600 15px var(--font-heading) }
.month { top: 25px; padding-left: 3px; border-left: 1px solid var(--rule); color: var(--muted-foreground); font-size: 10px }

/* Scaffolds */

.standing {
  --pole: color-mix(in srgb, var(--steel) 26%, transparent);
  background:
    linear-gradient(var(--steel) 1px, transparent 0) 0 0 / 100% var(--row),
    linear-gradient(45deg, transparent 48%, var(--pole) 0 52%, transparent 0) 0 0 / var(--row) var(--row),
    linear-gradient(90deg, var(--pole) 1px, transparent 0) 0 0 / var(--row) 100%,
    color-mix(in srgb, var(--steel) 9%, transparent);
}

.erection, .removal { mask: 50% 0 / 100% 9px repeat-y; opacity: 0.9 }
.erection { background: var(--going-up); mask-image: conic-gradient(from 155deg at 50% 0, #000 50deg, #0003 0) }
.removal { background: var(--coming-down); mask-image: conic-gradient(from -25deg at 50% 100%, #000 50deg, #0003 0) }

.chart .gap {
  position: absolute;
  display: grid;
  place-content: center;
  min-height: 0;
  padding: 0;
  border-radius: 0;
  container-type: inline-size;
  color: var(--muted-foreground);
}

.gap span { padding: 0 5px; border-radius: 8px; font-size: 10.5px; line-height: 14px; white-space: nowrap }
.gap[data-verdict=leave_up], .legend .idle { background: color-mix(in srgb, var(--idle) 55%, transparent) }
.gap[data-verdict=leave_up] span { background: var(--sheet); color: var(--foreground) }
.gap:not([data-verdict=leave_up]) { border-top: 1px dashed color-mix(in srgb, var(--steel) 60%, transparent) }
.chart .gap:hover { box-shadow: inset 0 0 0 1px var(--steel) }
.chart .gap.selected { box-shadow: inset 0 0 0 2px var(--foreground) }

@container (width < 135px) { .gap span { display: none } }

.opening { top: calc(var(--tag-rows) * var(--row) + 1px); height: 6px; background: light-dark(#14733a, #6fe08e) }

/* Jobs and closures */

.chart .bar {
  --week: calc(100% / (var(--to) - var(--from)));
  position: absolute;
  display: block;
  min-height: 0;
  padding: 0;
  font-size: 11px;
  cursor: grab;
  touch-action: pan-y;
}

.chart .bar.selected { box-shadow: 0 0 0 2px var(--foreground), 0 3px 8px #0005 }
.chart .bar.held { cursor: grabbing }
.bar span { position: absolute; top: 0; bottom: 0 }

/* A handle never takes more than a third of its bar, so a short bar can still be moved. */
.bar .handle {
  right: calc(100% - var(--work) * var(--week));
  width: min(8px, 33%);
  cursor: ew-resize;
}

.bar:is(:hover, :focus-visible) .handle { border-right: 3px double var(--edge, var(--closed)) }

.chart .job, .legend .dry { --fill: var(--dry); --edge: var(--dry-edge) }
.chart .job.mortar, .legend :is(.mortar, .curing) { --fill: var(--mortar); --edge: var(--mortar-edge) }

.chart .job, .legend .curing {
  background: repeating-linear-gradient(-55deg, var(--fill) 0 2px, #fff6e8 2px 5px);
}

.chart .job {
  border-radius: 3px;
  color: #2a2017;
  outline: 1px solid var(--edge);
  outline-offset: -1px;
}

.job .work, .legend :is(.mortar, .dry) { background: var(--fill) }
.job .work { inset: 1px auto 1px 1px; width: calc(var(--work) * var(--week) - 2px); border-radius: 2px }
.chart .job.flagged { outline: 2px solid var(--alarm); outline-offset: -1px }

/* A job's edge is an outline, which would otherwise hide the mark of the keyboard's focus. */
.chart .job:focus-visible { outline: 2px solid var(--foreground); outline-offset: 2px }

.job .bite {
  left: calc(var(--skip) * var(--week));
  width: calc(var(--bitten) * var(--week));
  background: repeating-linear-gradient(-55deg, #e8554a 0 2px, #ffd9d5 2px 5px);
}

.job .name {
  left: 4px;
  right: 2px;
  overflow: hidden;
  font-weight: 500;
  line-height: var(--row);
  text-align: left;
  text-overflow: ellipsis;
  white-space: nowrap;
}

.job .name svg { display: inline; width: 11px; height: 11px; margin-right: 2px; vertical-align: -1px; color: #a81810 }

/* A pin is stuck through the corner of its bar, where it shows however short the job is. */
.timeline .pin { display: grid; place-content: center; width: 14px; height: 14px; border-radius: 50%; background: var(--foreground); color: var(--sheet) }
.timeline .pin svg { width: 10px; height: 10px; fill: currentColor }
.job .pin { top: -8px; left: -7px }
.chart .job.pinned { cursor: pointer }
.job.pinned .name { left: 8px }

.closure .shade, .legend .closed {
  background: color-mix(in srgb, var(--closed) 20%, transparent);
  box-shadow: inset 1px 0 var(--closed), inset -1px 0 var(--closed);
}

.chart .closure { border-radius: 0; color: var(--closed) }
.closure::before { content: ""; position: absolute; inset: 0; border: 1px dashed var(--closed) }
.closure .shade { position: absolute; inset-inline: 0 }
.closure.selected .shade { background: color-mix(in srgb, var(--closed) 32%, transparent) }
.closure .name { font-weight: 600; white-space: nowrap; overflow: hidden }
.closure .upright { inset: calc(var(--tag-rows) * var(--row)) 0 0; display: grid; place-content: center; writing-mode: vertical-rl; rotate: 180deg }

.closure .tag {
  inset: calc(var(--tag-row) * var(--row)) auto auto 0;
  min-width: 100%;
  max-width: calc(var(--tag-weeks) * var(--week));
  height: var(--row);
  padding: 0 4px;
  border: 1px solid var(--closed);
  border-radius: 3px;
  background: color-mix(in srgb, var(--closed) 12%, var(--sheet));
  line-height: calc(var(--row) - 2px);
  text-align: left;
  text-overflow: ellipsis;
}

.closure .tag.reaches-back { left: auto; right: 0 }
.closure.selected .tag { background: var(--closed); color: var(--sheet) }

/* The selected job's links, which lie over all the lanes */

.links {
  position: absolute;
  top: calc(var(--ruler) + 1px);
  left: var(--names);
  width: calc(100% - var(--names));
  height: calc(100% - var(--ruler) - 1px);
}

/* Safari has no context-stroke. */
.links marker { fill: var(--foreground); fill: context-stroke }
.link-arrow { fill: var(--foreground); stroke: var(--foreground); stroke-width: 1.5px }
.link-arrow line { marker-end: url(#arrowhead) }
.link-arrow.broken { fill: var(--alarm); stroke: var(--alarm) }
.link-arrow.broken line { stroke-dasharray: 5 2 }

/* The legend and the zoom */

.timeline > header { display: flex; gap: 12px; align-items: center; justify-content: space-between; padding: 6px 8px 6px 12px }
.timeline > header .segmented { flex: none }

.legend { display: flex; flex-wrap: wrap; gap: 2px 14px; margin: 0; padding: 0; list-style: none }
.legend li { display: flex; gap: 5px; align-items: center; margin: 0; color: var(--muted-foreground); font-size: 11px }
.legend i { width: 18px; height: 12px }
.legend :is(.erection, .removal) { width: 7px; height: 18px }

@media (width < 700px) {
  .timeline { --names: 84px }
  .timeline > header { gap: 4px }
  .legend { gap: 0 8px }
  .legend li { gap: 3px; font-size: 10px }
  .lane-name { padding-left: 8px }
  .lane-name b { width: min-content; font-size: 12px }
}
