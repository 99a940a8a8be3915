@import "stet/look";
@palette { color: #e0853c; gray: warm }

:root { --font-size: 14px; --font-heading: "Iowan Old Style", Palatino, Georgia, serif; }
body { margin: 0; }

main { display: grid; grid-template-columns: minmax(0, 1fr) 360px; height: 100dvh; }
.stage { position: relative; display: grid; grid-auto-flow: column; grid-auto-columns: 1fr; gap: 2px; container-type: size; background: #000; }
/* A plate hangs just above its tile, whose top is 130 cells over the middle of the picture. */
.plate { position: absolute; left: 25%; bottom: calc(50% + min(50cqw * 130 / 256, 100cqh * 130 / 300) + 6px); translate: -50%; display: flex; align-items: center; height: 32px; margin: 0; padding: 0 12px; border-radius: 3px; font: 600 16px var(--font-heading); white-space: nowrap; color: #efe4cd; background: #000a; pointer-events: none; }
.plate.kept { left: 75%; gap: 4px; padding-right: 2px; color: #33261a; background: #efe4cd; }
.stage:has(.plate) .caption { inset: auto 0 0; padding: 6px 8px; background: #000b; }
.plate button { color: inherit; background: none; pointer-events: auto; }
.kiln { position: relative; min-height: 0; background: #0c0907; }
.kiln canvas { position: absolute; width: 100%; height: 100%; touch-action: none; cursor: crosshair; }
.caption { position: absolute; inset: auto 1rem 0.6rem; margin: 0; text-align: center; color: #e8dccb; text-shadow: 0 1px 6px #000, 0 0 2px #000; pointer-events: none; }

aside { display: flex; flex-direction: column; gap: 11px; padding: 10px 20px; overflow-y: auto; border-left: 1px solid var(--border); }
aside section { display: grid; gap: 6px; }
aside header { display: flex; align-items: center; justify-content: space-between; }
h1 { margin: 0; font-size: 22px; font-weight: 500; }
aside h2 { margin: 0; font: 600 11px var(--font-sans); letter-spacing: 0.09em; text-transform: uppercase; color: var(--muted-foreground); }
.note { min-height: 2.8em; margin: 0; font-size: 13px; line-height: 1.4; color: var(--muted-foreground); }
.note b { color: var(--primary-text); }
.note strong { color: var(--foreground); }

.tiles { --gap: 4px; flex-wrap: nowrap; }
.tiles button { flex: auto; padding-inline: 4px; }

.turn { margin-inline: auto 4px; }
.open-rack .badge { padding: 0 6px; line-height: 16px; }
.look, .turn, .open-rack { margin-block: -6px -4px; min-height: 24px; height: 24px; }
:is(.look, .shelves button)[aria-pressed="true"] { background: var(--muted); color: var(--primary-text); box-shadow: inset 0 0 0 1px var(--primary); }
.jars { display: grid; grid-template-columns: repeat(4, 1fr); gap: 2px; margin-inline: -6px; }
.jar { display: grid; justify-items: center; gap: 1px; padding: 6px 0 4px; border-radius: 8px; font-size: 12px; line-height: 1.25; white-space: nowrap; }
.jar:hover { background: var(--muted); }
.jar[aria-pressed="true"] { background: var(--muted); box-shadow: inset 0 0 0 1px var(--primary); }
.jar small { font-size: 10.5px; color: var(--muted-foreground); }
.jar .runny { color: var(--primary-text); font-weight: 600; }
.swatch {
  width: 28px; height: 28px; margin-bottom: 3px; border-radius: 50%;
  background-image: radial-gradient(circle at 32% 26%, #fff9 0 7%, #fff2 16%, #0000 45%, #0005);
  box-shadow: 0 0 0 1px #fff2;
}
.size { display: flex; align-items: center; gap: 12px; white-space: nowrap; font-weight: 400; }
.size input { flex: 1; }

.pyrometer { position: absolute; top: 10px; right: 16px; margin: 0; font: 30px var(--font-heading); font-variant-numeric: tabular-nums; color: #ffe9c9; text-shadow: 0 1px 8px #000; pointer-events: none; }
.graph { display: block; width: 100%; touch-action: none; user-select: none; cursor: crosshair; }
.graph text { font-size: 9px; fill: var(--muted-foreground); }
.graph .rule { stroke: #ffffff14; }
.graph rect.window { fill: #9cc4ff16; }
.graph text.window { fill: #a9c6ee; }
.graph .area { fill: #e0853c22; }
.graph .curve { fill: none; stroke: #f29a4e; stroke-width: 2; stroke-linejoin: round; }
.graph line.now { stroke: #ffe9c966; }
.graph circle.now { fill: #ffe9c9; }
/* The keys are explained only to someone who's using them. A click focuses the drawing itself. */
canvas, .graph, .kiln { outline: none; }
.pad { position: relative; scroll-margin-block: 52px; }
.kiln:focus-visible::after { content: ""; position: absolute; inset: 0; border: 2px solid var(--primary); pointer-events: none; }
.keys { display: none; pointer-events: none; }
:is(.kiln, .pad):focus-visible .keys { display: block; }
p.keys { position: absolute; margin: 0; padding: 2px 6px; border-radius: 4px; font-size: 11.5px; color: #ffe9c9; background: #000; }
.kiln p.keys { top: 10px; left: 10px; }
.pad p.keys { bottom: calc(100% + 4px); left: 0; }
circle.keys { fill: none; stroke: #fff; stroke-width: 1.5; }
/* Fire stays in reach when the controls have to scroll. */
.actions { --gap: 6px; flex-wrap: nowrap; position: sticky; bottom: -10px; margin-block: -8px; padding-block: 6px; background: var(--background); }
.actions button { gap: 4px; padding-inline: 8px; white-space: nowrap; }
.actions button:first-child { flex: 1; }
/* So does the reading, for someone who's looking. It's never laid over the picture. */
.dock { display: contents; }
.dock.looking { display: grid; gap: 6px; position: sticky; bottom: -10px; margin-block: -8px -6px; padding-block: 6px; background: var(--background); }
.looking .actions { position: static; margin: 0; padding: 0; }
.looking h2 { display: none; }
aside:has(.looking) > section :is(button, input, .pad) { scroll-margin-bottom: 140px; }
.segmented { display: flex; width: 100%; }
.segmented button { flex: auto; padding-inline: 6px; }

.sample { display: grid; gap: 5px; align-content: start; min-height: 66px; }
.sample .note { min-height: 0; }
.former { --role: #9cc4e8; }
.melter { --role: #f29a4e; }
.stiffener { --role: #b9a58c; }
.colorant { --role: #d98fc4; }
.bar { display: flex; height: 8px; overflow: hidden; border-radius: 4px; }
.bar span { background: var(--role); box-shadow: inset -1px 0 var(--background); }
.parts, .roles { display: flex; flex-wrap: wrap; gap: 0 9px; margin: 0; padding: 0; list-style: none; font-size: 11.5px; line-height: 1.35; }
.parts li, .roles li { margin: 0; color: var(--role); }
.weights { display: grid; grid-template-columns: repeat(3, 1fr); margin: 0; padding-top: 5px; border-top: 1px solid var(--border); }
.weights dt { font-size: 11px; font-weight: 400; color: var(--muted-foreground); }
.weights dd { margin: 0; font-variant-numeric: tabular-nums; }
.weights div + div dd::before { content: "+"; position: absolute; translate: -30px; color: var(--muted-foreground); }
.weights div:last-child dd::before { content: "="; }
.weights div { position: relative; }
.crystals { margin: 0; font-size: 13px; color: var(--muted-foreground); }
.crystals strong { font-weight: 400; font-variant-numeric: tabular-nums; color: var(--foreground); }

/* A notice is clear of the controls and goes by itself, and the brush works through it. */
.toasts { --toasts-inset: 4px auto auto 4px; }
.toasts, .toast { pointer-events: none; }
.toast { width: fit-content; padding: 8px 14px; }
.toast-dismiss { display: none; }

/* Each kept tile is shown on its shelf, above a paper label. */
dialog.rack { display: flex; flex-direction: column; gap: 0; width: fit-content; min-width: min(420px, 100vw); max-width: calc(100vw - 48px); max-height: calc(100dvh - 32px); padding: 0; overflow: hidden; background: #1b1511; }
.rack > header { display: flex; align-items: center; gap: 12px; margin: 0; padding: 12px 14px 10px 22px; }
.rack h2 { flex: none; margin: 0; font: 500 22px var(--font-heading); }
.rack > header p { flex: 1; margin: 0; color: var(--muted-foreground); }
.shelves { display: grid; grid-template-columns: repeat(auto-fit, 224px); justify-content: center; align-items: start; gap: 24px 18px; max-width: 1010px; margin: 0; padding: 4px 22px 24px; overflow-y: auto; outline: none; }
.shelves[aria-busy="true"], .shelves[aria-busy="true"] button { cursor: progress; }
.shelves:has(.empty) { display: block; max-width: 420px; }
.shelves .empty { margin: 0; }
.shelves article { display: grid; gap: 8px; }
.shelves .row { --gap: 5px; flex-wrap: nowrap; }
.shelves .row button:not(.icon) { flex: auto; padding-inline: 6px; }
.photo { display: block; width: 100%; aspect-ratio: 256 / 280; object-fit: cover; object-position: 50% 25%; border-radius: 6px; background: #0c0907; box-shadow: 0 6px 14px #0008; }
.photo.lost { display: grid; place-items: center; font-size: 36px; color: #6f6256; }
.tag { display: grid; gap: 6px; padding: 9px 12px 10px; border-radius: 3px; font-size: 13px; line-height: 1.3; color: #33261a; background: linear-gradient(#efe4cd, #e4d6ba); box-shadow: 0 3px 8px #0007; }
.tag header { display: flex; align-items: baseline; justify-content: space-between; padding-bottom: 4px; border-bottom: 1px solid #33261a33; }
.tag h3 { margin: 0; font: 600 18px var(--font-heading); color: inherit; }
.tag ol { display: grid; gap: 3px; margin: 0; padding: 0; list-style: none; }
.tag li { display: flex; gap: 7px; margin: 0; }
.tag li > :is(svg, .swatch) { flex: none; width: 13px; height: 13px; margin: 2px 0 0; color: #94481a; }
.tag .swatch { box-shadow: 0 0 0 1px #33261a55; }
.tag p { margin: 0; font-size: 11.5px; color: #5c4a37; }
.tag strong { color: #94261a; }

@media (max-width: 760px) {
  dialog.rack { width: 100vw; max-width: none; height: 100dvh; max-height: none; margin: 0; border: 0; border-radius: 0; }
  .rack > header { padding-left: 14px; }
  .shelves { grid-template-columns: 1fr; padding-inline: 14px; }
  .shelves article { grid-template-columns: 2fr 3fr; align-items: start; }
  .shelves .row { grid-area: 2 / span 2; }
  .shelves .row button { min-width: 40px; height: 40px; }
  main { grid-template: min(116vw, 62dvh) minmax(0, 1fr) / minmax(0, 1fr); }
  aside { border-left: 0; }
  .look, .turn, .open-rack { height: 32px; margin-block: 0; }
  .caption { inset: auto 0 0; padding: 3px 8px; font-size: 11.5px; line-height: 1.25; background: #000a; }
}
