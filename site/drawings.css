/* The inks that all the drawings share. */
:root {
  --ink: light-dark(#3d2f21, #e8dfd2);
  --faint: light-dark(#a89c8b, #776d60);
  --oak: light-dark(#f1dcb4, #6b5533);
  --oak-tapered: light-dark(#e7c48b, #86693a);
  --oak-shade: light-dark(#c79c5e, #514026);
  --oak-line: light-dark(#6b4a25, #e0c08c);
  --string: light-dark(#a9783d, #a17d45);
  --offcut: light-dark(#f6efe1, #312b24);
  --masonry: light-dark(#d8d0c3, #4a443d);
  --chalk: light-dark(#1f5f8b, #86c1ea);
  --chalk-fill: light-dark(#bfdcf0, #35586f);
  --fault: light-dark(#b3261e, #ff9d94);
  --fault-fill: light-dark(#f3ab9d, #8a3a30);
}

.drawing {
  display: block;
  width: 100%;
  fill: none;
  font-size: 13px;
  font-variant-numeric: tabular-nums;
  stroke-linejoin: round;
  user-select: none;
}

.drawing text {
  fill: var(--ink);
  stroke: var(--paper);
  stroke-width: 3px;
  paint-order: stroke;
  text-anchor: middle;
  dominant-baseline: central;
  pointer-events: none;
}

.dimension { pointer-events: none }
.dimension path { stroke: var(--ink); stroke-width: 0.7 }
.masonry { fill: var(--masonry); fill-rule: evenodd; stroke: var(--faint) }
.tread { fill: var(--oak); stroke: var(--oak-line) }
.tread.tapered { fill: var(--oak-tapered) }
.tread.selected { fill: var(--chalk-fill) }
.tread.faulty.selected { fill: color-mix(in srgb, var(--fault-fill) 70%, var(--fault)) }
.tread.faulty { fill: var(--fault-fill); stroke: var(--fault) }
.string { fill: var(--string); stroke: var(--oak-line); stroke-width: 0.6 }
.string.faulty { --string: var(--fault); stroke: var(--fault) }
.ceiling { fill: var(--ink); fill-opacity: 0.09; fill-rule: evenodd }
.opening { stroke: var(--chalk); stroke-width: 2; stroke-dasharray: 9 5 }
.walking-line { stroke: var(--oak-line); stroke-width: 1.2 }
.overlay { pointer-events: none }
.bead circle { fill: var(--paper); stroke: var(--oak-line) }
.bead text { font-size: 11px; stroke: none }

#plan .drawing { touch-action: none }
#plan .tread, .handle { cursor: grab; outline: 0 }
#plan .drawing:active { cursor: grabbing }
.handle .reach { fill: transparent }
.handle .knob { fill: var(--chalk); stroke: var(--paper); stroke-width: 1.5 }
.handle path { stroke: var(--paper); stroke-width: 1.3; stroke-linecap: round }
.handle:is(:hover, :focus) .reach { fill: var(--chalk); fill-opacity: 0.25 }

#side .tread { stroke-width: 0.6; cursor: pointer }
.slab { fill-opacity: 0.85 }
.clearance { fill: var(--chalk); fill-opacity: 0.07 }
.guide { stroke: var(--chalk); stroke-dasharray: 5 4; pointer-events: none }
.climber { fill: var(--ink); opacity: 0.4 }
.headroom { --ink: var(--chalk) }
.headroom.faulty { --ink: var(--fault) }
.headroom .dimension { font-size: 1.15em; font-weight: 600 }
.headroom .dimension path { stroke-width: 1.3 }

#model .drawing { margin: auto 0 }
#model .tread { cursor: pointer }
.far-wall { fill: var(--offcut); stroke: var(--masonry) }
.ground { fill: var(--masonry); fill-opacity: 0.6 }
.shadow { fill: #000; fill-opacity: 0.1 }
.riser { fill: var(--oak-shade); stroke: var(--oak-line); stroke-width: 0.6 }
.slice { --side: var(--string); --rim: color-mix(in srgb, var(--side) 60%, var(--oak)) }
.slice.faulty { --side: color-mix(in srgb, var(--fault-fill) 45%, var(--fault)) }
.slice path { fill: var(--side); stroke: var(--side); stroke-width: 0.7 }
.slice .rim { fill: var(--rim); stroke: var(--rim) }
.trimmer { fill: var(--chalk); fill-opacity: 0.14 }
.bearing { display: flex; align-items: center; gap: 0.75rem; font-weight: 400; white-space: nowrap }
.bearing input { flex: 1; min-width: 0 }

.board { fill: var(--offcut); stroke: var(--faint) }
.front { stroke: var(--oak-line); stroke-width: 3.5; stroke-linecap: round }
.sawn { fill: var(--oak); stroke: var(--oak-line) }
.housing { fill: var(--oak-shade); stroke: var(--oak-line); stroke-width: 0.6 }
.drawing .housed { font-size: 10px; stroke: var(--oak); stroke-width: 2px }
.going text { stroke: none }
.leader { stroke: var(--chalk); stroke-width: 0.6 }
.drawing .letter { fill: var(--chalk); font-weight: 700 }
.sheets .dimension { --ink: var(--muted-foreground) }
.long .drawing { max-width: 66rem; margin: auto }

/* A string that was shrunk to a phone's width couldn't be read, so it scrolls. */
@media screen {
  .long { overflow-x: auto }
  .long .drawing { min-width: 44rem }
}

.legend { display: flex; flex-wrap: wrap; gap: 0.1rem 1rem; margin: auto 0 0; padding: 0; list-style: none }
.legend li::before { content: ""; display: inline-block; width: 1rem; margin-right: 0.35rem; vertical-align: middle }
.legend .for-opening::before { border-top: 2px dashed var(--chalk) }
.legend .for-line::before { border-top: 1px solid var(--oak-line) }
.legend .for-room::before { border-top: 6px solid var(--masonry) }

@media screen and (max-width: 480px) {
  :is(#plan, #side) .drawing { font-size: 17px }
  .handle > * { scale: 1.3 }
  .bead text { font-size: 14px }
}
