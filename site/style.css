@import "stet/look";

@palette { color: #f2b84b; gray: neutral }

/* The page is a cutting mat, so it's dark whatever the device prefers. The canvases have its
   color too, as mat_color in src/paint/canvas.stet. */
:root { color-scheme: dark; background: #12302f }

.page {
  position: relative; /* views/steady.stet sets its top. */
  min-height: 100dvh;
  color: var(--foreground);
  background: var(--mat);
  --mat: #12302f;
  --background: var(--mat);
  --foreground: #f4f0e4;
  --muted-foreground: #a9c7c1;
  --card: #183b39;
  --popover: #183b39;
  --muted: #0d2524;
  --accent: #25504d;
  --secondary: #25504d;
  --border: #2f5a56;
  --font-heading: "Iowan Old Style", "Palatino Linotype", Palatino, Georgia, serif;
  --gutter: clamp(12px, 2.5vw, 32px);
}

/* The band and its model. */

.stage {
  position: relative;
  display: grid;
  grid-template-columns: 340px minmax(0, 1fr);
  gap: 24px;
  padding: 16px var(--gutter) 12px;
}

.panel { display: flex; flex-direction: column; gap: 18px }
.panel :is(h1, p), .hint { margin-block: 0 }
.panel h1 { font-size: 1.75rem; font-weight: 600; line-height: 1.1 }
.panel h2 { margin-bottom: 6px; font: 500 0.85rem var(--font-sans); color: var(--muted-foreground) }
.twists .segmented { display: flex; flex: 1; min-width: 0 }
.twists button { flex: 1; min-width: 0; padding-inline: 0; font-size: 1.05rem }
.page .segmented [aria-pressed="true"] { color: #1d2422; background: #f2b84b }

/* A puzzle locks the twists, but their number is needed to answer it. */
.twists [aria-pressed="true"]:disabled { opacity: 1 }

.panel h1 + p { margin-top: -10px; font-size: 0.95rem }

.verdict { display: grid; gap: 8px; font-size: 0.95rem }
.headline { font: 600 1.9rem / 1.15 var(--font-heading); font-variant-numeric: lining-nums; color: #f2b84b }
.chips { display: flex; flex-wrap: wrap; gap: 4px; margin: 2px 0 0; padding: 0; list-style: none }
.chips li { margin: 0; padding: 1px 8px; border-radius: 10px; font-size: 0.8rem; font-weight: 600; color: #1d2422 }

.puzzle { margin-top: -6px; padding: 8px 10px; border: 1px solid var(--border); border-radius: 10px; font-size: 0.92rem; background: var(--card); outline: none }
.puzzle form { display: grid; gap: 4px }
.puzzle :is(label, .go) { display: flex; align-items: center; justify-content: space-between; gap: 8px; font-size: inherit }
.puzzle select { flex: none; width: 4.2rem }
.puzzle small { color: var(--muted-foreground) }
.puzzle button { flex: none }
.marks { display: grid; grid-template-columns: auto 1fr; gap: 2px 12px; margin: 0 }
.marks :is(dt, dd) { margin: 0; font-size: inherit }
.marks dt { font-weight: 400; color: var(--muted-foreground) }
.marks dd { font-weight: 600; color: #ffc9a3 }
.marks .right { color: #95d68e }

.extras { position: absolute; inset: 14px var(--gutter) auto auto; display: grid; justify-items: end; gap: 2px }
.extras .pair { display: flex }

.model { position: relative; height: clamp(370px, 73vh - 156px, 680px) }
#model { display: block; width: 100%; height: 100%; cursor: grab; touch-action: pan-y; border-radius: 12px }
.model-controls { position: absolute; inset: auto 0 0 auto; display: grid; gap: 4px; justify-items: end }

.model-controls label { width: 130px; gap: 0; padding-inline: 10px; font-size: 0.82rem }

/* The flat strip and its tools. */

#strip {
  display: block;
  width: 100%;
  height: clamp(170px, 27vh, 280px);
  touch-action: none;
  cursor: crosshair;
}
#strip.tool-move { cursor: grab }

/* The face's name is under the strip's middle, partly in the clear border of its canvas. */
.face { margin: -10px 0 4px; font-size: 0.9rem; font-weight: 600; line-height: 18px; text-align: center; pointer-events: none }

.toolbar, .scroller {
  display: flex;
  flex-wrap: wrap;
  align-items: center;
  gap: 8px 18px;
  padding-inline: var(--gutter);
}

.swatches { display: flex; padding: 2px; border-radius: 20px; background: #fdf6e3 }
.swatch { display: grid; place-items: center; width: 32px; height: 32px; border-radius: 50% }
.swatch span { width: 22px; height: 22px; border-radius: 50% }
.swatch[aria-pressed="true"] { box-shadow: inset 0 0 0 2px var(--mat) }
.swatch.nib-fine span { width: 5px; height: 5px }
.swatch.nib-medium span { width: 10px; height: 10px }
.swatch.nib-broad span { width: 18px; height: 18px }

/* These say what they mean by color, so they keep theirs, and the ground and ring that set them off. */
@media (forced-colors: active) {
  .swatches, .chips li { forced-color-adjust: none }
  .swatch { border: 0; background: none }
  .swatch:focus-visible { outline: 3px dashed var(--mat); outline-offset: -1px }
}

.copies, .copies label { display: flex; align-items: center; gap: 8px; white-space: nowrap }
.copies { gap: 14px }

.history { display: flex; gap: 2px; margin-inline-start: auto }
.cuts { display: flex; flex-wrap: wrap; gap: 8px }

.hint { display: flex; align-items: baseline; gap: 12px; padding: 8px var(--gutter) 0; font-size: 0.9rem; color: var(--muted-foreground) }

.scroller { justify-content: center }
.overview { position: relative; flex: 0 1 640px }
.overview canvas { display: block; width: 100%; aspect-ratio: 16; border-radius: 3px }
.overview input { position: absolute; inset: 0; width: 100%; height: 100%; margin: 0; opacity: 0; cursor: ew-resize }
.overview:has(:focus-visible) { outline: 2px solid var(--ring); outline-offset: 3px; border-radius: 3px }

/* The loops, laid out. */

.loops { display: grid; gap: 14px; margin-top: 18px; padding: 24px var(--gutter) 40px; background: var(--muted) }
.loops > header { display: flex; flex-wrap: wrap; align-items: end; justify-content: space-between; gap: 8px }
.loops :is(h2, h3) { font-family: var(--font-heading) }
.loops h2 { font-size: 1.6rem }

.loop {
  display: grid;
  grid-template: "portrait about" auto "portrait sides" 1fr / 200px minmax(0, 1fr);
  gap: 6px 18px;
  padding: 14px 18px 14px 10px;
  border-radius: 12px;
  background: var(--mat);
}

.portrait { grid-area: portrait; align-self: center; width: 100%; aspect-ratio: 4 / 3 }
.about { grid-area: about; display: flex; flex-wrap: wrap; align-items: baseline; align-content: center; gap: 4px 14px }
.about h3 { font-size: 1.25rem }
.facts { display: flex; flex-wrap: wrap; gap: 4px 6px; margin: 0; padding: 0; list-style: none }
.facts li { margin: 0; padding: 1px 10px; border-radius: 12px; font-size: 0.88rem; background: var(--secondary) }

.sides { grid-area: sides; display: grid; align-content: start; gap: 6px; overflow-x: auto; padding-bottom: 4px }
.sides figure { width: max(100%, 720px); margin: 0 }
.close .sides figure { width: max(300%, 2160px) }
.sides figcaption { position: sticky; left: 0; width: fit-content; margin: 0 0 2px; font-size: 0.8rem; color: var(--muted-foreground) }
.sides canvas { display: block }

/* Notices go between the panel and the corner's buttons, and views/notices.stet sets their --top. */
.toasts {
  --toasts-inset: var(--top) calc(var(--gutter) + 12rem) auto auto;
  width: min(21rem, 100% - 2 * var(--gutter) - 12rem - 350px);
}

.help { width: min(640px, 100vw - 24px); max-width: none }
.help h2 { outline: none }
.help ol { display: grid; gap: 8px; margin: 0 0 12px; padding-inline-start: 1.3em }
.help li { margin: 0 }

.send { width: min(520px, 100vw - 24px); max-width: none }
.offer { display: grid; grid-template-columns: minmax(0, 1fr) auto; align-items: center; gap: 4px 10px; margin-top: 10px }
.offer :is(label, p) { grid-column: 1 / -1; margin: 0 }
.offer label { font-weight: 600 }
.offer p { min-height: 1lh; font-size: 0.88rem }
.offer textarea { field-sizing: fixed; min-height: 0; padding-block: 0; resize: none; line-height: 1.7; font-family: ui-monospace, monospace; word-break: break-all }

/* On a narrow screen, the model sits just above the strip, and the longer words go below both. */

@media (max-width: 860px) {
  main { display: flex; flex-direction: column; padding-top: 10px }
  .stage, .panel, .verdict { display: contents }
  .panel h1, .panel h1 + p, .twists, .extras, .model, .verdict > * { margin-inline: var(--gutter) }
  .panel h1 { order: -3; font-size: 1.5rem }
  .panel h1 + p { display: none }
  .extras { order: -2; position: static; display: flex; flex-wrap: wrap; margin-inline-start: calc(var(--gutter) - 8px) }
  .twists { display: flex; align-items: center; gap: 10px; margin-block: 4px 8px }
  .twists h2 { margin: 0; white-space: nowrap }
  .headline { font-size: 1.35rem; text-align: center }
  .verdict > :not(.headline) { order: 1; margin-top: 10px }
  .puzzle { align-self: center; width: min(420px, 100% - 2 * var(--gutter)); margin-block: 6px }
  .loops { order: 2 }
  .toasts { --toasts-inset: var(--top) auto auto var(--gutter); width: min(24rem, 100% - 2 * var(--gutter)) }

  .model { height: auto; margin-bottom: 6px }
  #model { height: clamp(190px, 27vh, 360px) }
  .model-controls { position: static; display: flex; justify-content: end; align-items: center }
  .model-controls label { display: flex; flex: 1; align-items: center; gap: 10px; max-width: 280px; padding: 0; white-space: nowrap }

  /* The strip stays where it is when the tool, and so the words above it, change. */
  .bench { display: flex; flex-direction: column }
  #strip { order: -2; height: clamp(150px, 21vh, 260px) }
  .face { order: -2; margin-bottom: 2px }
  .hint { order: -1; min-height: 3.4em; padding-top: 0; font-size: 0.82rem }
  .scroller { order: 1; flex-wrap: nowrap; gap: 8px; margin-top: 12px }
  .toolbar { gap: 8px }

  .loop { grid-template: "portrait about" auto "sides sides" auto / 120px minmax(0, 1fr); padding: 12px }
}

@media (max-width: 480px) {
  .extras { justify-content: space-between; gap: 0; margin-inline: calc(var(--gutter) - 4px) }
  .extras .pair { display: contents }
  .extras .ghost { gap: 4px; padding-inline: 4px }
  .tools { width: 100% }
  .tools button { flex: 1; padding-inline: 4px }
  .scroller { flex-wrap: wrap; justify-content: space-between }
  .overview { order: -1; flex-basis: 100% }
}
