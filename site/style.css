@import "stet/look";

@palette { color: #ffc53d; gray: cool }

:root {
  background: var(--room);
  --radius: 10px;
  --font-size: 14px;
  --font-heading: "Iowan Old Style", "Palatino Linotype", Palatino, Georgia, "Liberation Serif", serif;
  --room: #14131f;
  --panel: #1d1c2c;
  --line: #312f47;
  --ink: #1b1b2f;
  --paper: #bfbbe0;
}

/* The look's grays are tinted to match the room. */
.dark {
  --background: var(--room);
  --popover: #262539;
  --muted: #2a2940;
  --secondary: #312f47;
  --accent: #3a3855;
  --border: var(--line);
}

h1, h2, p, ul { margin: 0 }

/* The editor's frame. */

.editor {
  display: grid;
  grid-template: "top top" auto "workbench panel" minmax(0, 1fr) / minmax(0, 1fr) clamp(400px, 28vw, 520px);
  height: 100dvh;
  background: var(--room);
}

.top {
  grid-area: top;
  display: flex;
  align-items: center;
  justify-content: space-between;
  gap: 8px 16px;
  padding: 10px 20px;
  border-bottom: 1px solid var(--line);

  h1 { display: flex; align-items: center; gap: 10px; font-size: 21px }
  h1 svg { flex: none; width: 28px; height: 28px; color: var(--primary) }
  .row { --gap: 6px }
  .gif { min-width: 108px; font-variant-numeric: tabular-nums }
}

/* The workbench is as wide as it can be while the whole card, and what's under it, still fit. */
.workbench {
  grid-area: workbench;
  display: grid;
  grid-template-columns: min(100%, max(560px, (100dvh - 280px) * 1.6));
  place-content: safe center;
  gap: 10px;
  padding: 12px 20px;
  overflow-y: auto;
}

.panel {
  grid-area: panel;
  overflow-y: auto;
  background: var(--panel);
  border-left: 1px solid var(--line);

  section { display: grid; gap: 8px; padding: 12px 18px; outline: none }
  section + section { border-top: 1px solid var(--line) }
  header { display: flex; align-items: baseline; gap: 10px }
  header p { font-size: 12px; color: var(--muted-foreground) }
  h2 { font-size: 17px }
}

/* The card, and what's drawn over it. */

.toolbar {
  display: flex;
  align-items: center;
  gap: 8px 16px;

  .segmented { flex: none }
  .hint { flex: 1; color: var(--muted-foreground); line-height: 1.25 }
}

.stage {
  position: relative;
  aspect-ratio: 8 / 5;
  overflow: hidden;
  border-radius: 14px;
  box-shadow: 0 12px 40px #0008;

  > * { position: absolute; inset: 0; width: 100%; height: 100% }
}

.surface {
  cursor: crosshair;
  touch-action: none;
  user-select: none;
  stroke-linecap: round;
  stroke-linejoin: round;

  * { pointer-events: none }
}

.trail { fill: none; stroke: #fff; stroke-width: 22; filter: drop-shadow(0 0 8px var(--ink)) }
.crowd-line { fill: none; stroke: #fff; stroke-width: 16; stroke-dasharray: 50 50 }

/* A guide, a band, a number and a box in the list are each given their stream's color as --stream. */
.guide {
  fill: var(--stream);
  stroke: #1b1b2f99;
  stroke-width: 5;

  path { fill: none; stroke: var(--stream); stroke-width: 8; opacity: 0.75 }
  .edging { stroke: var(--ink); stroke-width: 20; opacity: 0.22 }
  text { fill: var(--ink); stroke: none; font-size: 78px; font-weight: 700; text-anchor: middle }

  &.selected path { stroke-width: 22; opacity: 1 }
  &.selected .edging { stroke-width: 44; opacity: 0.6 }
}

.band { fill: var(--stream); fill-opacity: 0.35; stroke: var(--stream); stroke-width: 1.5px; vector-effect: non-scaling-stroke }

.arranger {
  container-type: inline-size;
  isolation: isolate;
  touch-action: none;
  user-select: none;

  .surface { display: block; width: 100%; height: 100%; cursor: default }
}

/* A throw may start off the card, but its number stays in view. */
.handle {
  --inset: max(16px, 1.7cqw);
  position: absolute;
  left: clamp(var(--inset), var(--x), 100% - var(--inset));
  top: clamp(var(--inset), var(--y), 100% - var(--inset));
  translate: -50% -50%;
  display: grid;
  place-items: center;
  width: max(26px, 2.6cqw);
  height: max(26px, 2.6cqw);
  min-height: 0;
  padding: 0;
  border-radius: 50%;
  background: var(--stream);
  box-shadow: 0 0 0 1px #1b1b2f99;
  color: var(--ink);
  font-weight: 700;
  cursor: move;
  touch-action: none;
  transition: none;

  &[aria-pressed="true"] {
    z-index: 1;
    background: var(--ink);
    box-shadow: inset 0 0 0 2px var(--stream), 0 0 0 3px var(--primary), 0 0 0 4px var(--ink);
    color: var(--stream);
  }

  &:focus-visible { outline: 2px solid #fff; outline-offset: 5px }
}

.transport {
  display: flex;
  align-items: center;
  gap: 2px;
  font-variant-numeric: tabular-nums;
  color: var(--muted-foreground);

  input { flex: 1; min-width: 0; margin-inline: 10px }
  span { flex: none; text-align: right; white-space: nowrap }
  .frame-number { min-width: 8.6em }
  .in-flight { min-width: 6.6em; color: var(--foreground) }
}

/* The list of throws. */

.streams {
  display: grid;
  gap: 6px;
  padding: 0;
  list-style: none;

  /* Each stream is a box. Throws that don't all fit beside its name go under it together. */
  li, .members { display: flex; flex-wrap: wrap; align-items: center; gap: 4px }
  li { padding: 5px 6px 5px 8px; border-left: 3px solid var(--stream); border-radius: 6px; background: var(--room) }
  .course { margin-right: auto }
}

.throw {
  display: inline-flex;
  border-radius: 99px;
  background: var(--line);
  font-size: 12px;

  button { display: inline-flex; align-items: center; min-height: 0; border-radius: 99px }
  .pick { gap: 5px; width: auto; padding: 3px 0 3px 3px }
  .remove { justify-content: center; width: 24px; padding: 0 }
  b { width: 20px; line-height: 20px; border-radius: 50%; background: var(--stream); color: var(--ink); text-align: center }
  svg { width: 13px; height: 13px; opacity: 0.6 }
  .remove:hover svg { opacity: 1 }
  &:has([aria-pressed="true"]) { background: var(--accent); box-shadow: 0 0 0 2px var(--primary) }
}

.edits { display: grid; grid-template-columns: minmax(0, 1fr) auto; align-items: center; gap: 18px }

/* The pads. */

.panel .with-pad { grid-template-columns: auto minmax(0, 1fr); gap: 14px }

.pad {
  width: clamp(184px, 28vw - 216px, 300px);
  border-radius: var(--radius);
  background: radial-gradient(#0002 1px, #0000 1.5px) center / 16px 16px, var(--paper);

  text { fill: #47436a; font-size: 76px; text-anchor: middle }
}

.pad.flutter {
  width: clamp(116px, 10vw - 20px, 170px);

  text { font-size: 124px }
  circle { fill: #e5484d }
  .scribble { fill: none; stroke: #46479e; stroke-width: 22 }
  .rehearsal:has(+ .scribble) { display: none }
}

.beside-pad {
  display: flex;
  flex-direction: column;
  gap: 10px;

  > button { align-self: start; margin-top: auto }
}

.panel .segmented {
  display: flex;

  button { flex: 1; min-width: 0; padding-inline: 4px; font-size: 13px }
}

.inks { display: grid; grid-template-columns: repeat(4, 1fr); gap: 7px }

.swatch {
  height: 24px;
  min-height: 0;
  padding: 0;
  border-radius: 7px;
  box-shadow: inset 0 0 0 1px #fff4;

  &[aria-pressed="true"] { box-shadow: 0 0 0 2px var(--panel), 0 0 0 4px var(--primary) }
}

.ink-mixed { background-image: linear-gradient(100deg, #ff5c7a, #ffd23f, #2fd5b4, #55a8ff, #b88cff) }

/* The tabs and the settings. */

.things {
  display: flex;
  align-items: center;
  gap: 4px;
  padding: 0 10px 0 12px;
  border-bottom: 1px solid var(--line);

  [role="tablist"] { flex: 1; min-width: 0; gap: 0; margin: 0; border: 0; box-shadow: none }
  [role="tab"] { position: relative; flex: 0 1 auto; gap: 7px; min-width: 0; height: 50px; padding: 0 7px }
  [role="tab"][aria-selected="true"] { flex-shrink: 0 }
  [role="tab"] span { overflow: hidden; text-overflow: ellipsis }

  /* With four tabs or more, there's only room for the chosen one's name. */
  &:has([role="tab"]:nth-child(4)) [aria-selected="false"] span { position: absolute; width: 1px; opacity: 0 }
}

.panel [role="tabpanel"] { display: block; margin: 0; padding: 0 }

.thumbnail {
  display: grid;
  flex: none;
  place-items: center;
  width: 28px;
  height: 28px;
  border-radius: 8px;
  background: #9a95c6;
  color: var(--ink);
  stroke-linecap: round;
  stroke-linejoin: round;
}

.panel .settings {
  grid-template-columns: 1fr 1fr;
  align-items: end;
  gap: 8px 18px;

  > .segmented { grid-column: 1 / -1 }
  > .switch { grid-column: 1 / -1; justify-self: start }
  > button { justify-self: end }
  label:not(.slider) { display: flex; align-items: center; gap: 8px }
  label:not(.slider) input { min-width: 0 }
}

.launch {
  grid-column: 1 / -1;
  display: grid;
  grid-template-columns: auto minmax(0, 1fr);
  align-items: center;
  gap: 8px;

  > span { font-weight: 500 }
  .slider { grid-column: 1 / -1 }
}

.slider {
  grid-template-columns: auto 1fr;
  gap: 2px;

  span { grid-area: 1 / 1 }
  output { grid-area: 1 / 2; text-align: right; font-weight: 400; color: var(--muted-foreground) }
  input { grid-column: 1 / -1; min-width: 0 }
}

.dressing {
  display: grid;
  grid-template-columns: minmax(0, 2fr) minmax(0, 3fr) auto 110px;
  gap: 10px 16px;
  align-items: start;

  .slider input { height: 36px }
}

.skies {
  display: grid;
  grid-template-columns: repeat(4, 30px);
  gap: 6px 7px;

  span { grid-column: 1 / -1; font-weight: 500 }
  .swatch { height: 30px }
}

.sky-noon { background: linear-gradient(#2a78d6, #9bd0f4) }
.sky-sunset { background: linear-gradient(#46479e, #f68b78, #ffd98f) }
.sky-blossom { background: linear-gradient(#9fd8d4, #fdc9c4) }
.sky-night { background: linear-gradient(#232c6b, #5560ad) }

/* A card by itself. */

.viewer {
  display: flex;
  flex-direction: column;
  align-items: center;
  justify-content: center;
  gap: 12px;
  min-height: 100dvh;
  padding: 16px;
  background: radial-gradient(circle at 50% 40%, #2a2745, var(--room) 75%);
  text-align: center;

  .stage { width: min(100%, (100dvh - 100px) * 1.6) }
}

/* A warning is for whoever is editing, and doesn't linger over the card as it plays. */
body:has(.viewer) .toast[data-kind="warning"] { display: none }

/* On a narrow screen the panel goes under the card, and the whole page scrolls. */
@media (width < 1000px) {
  .editor { display: block; height: auto; min-height: 100dvh }
  .workbench { grid-template-columns: 100%; overflow: visible }
  .panel { overflow: visible; border-top: 1px solid var(--line); border-left: 0 }
  .panel [role="tabpanel"] { display: grid; grid-template-columns: repeat(auto-fit, minmax(min(100%, 360px), 1fr)) }
  .panel [role="tabpanel"] > section { align-content: start; border-top: 0; border-bottom: 1px solid var(--line) }
  .top { flex-wrap: wrap }
}

@media (width < 640px) {
  .top, .workbench { padding-inline: 12px }
  .top .row { flex: 1 0 100%; justify-content: space-between }
  .top .gif { min-width: 0 }
  .toolbar { flex-wrap: wrap; justify-content: space-between }
  .toolbar .segmented svg { display: none }

  /* The hint always has room for two lines, so the card doesn't move when it changes. */
  .toolbar .hint { flex-basis: 100%; order: 1; min-height: 2.5em }
  .transport { flex-wrap: wrap; justify-content: space-between }
  .transport input { flex-basis: 50% }
  .transport .frame-number { text-align: left }
  .dressing { grid-template-columns: 1fr 1fr }
  .dressing > label:not(.slider) { grid-column: 1 / -1 }
  .pad:not(.flutter) { width: min(184px, 44vw) }
}
