@import "stet/look";
@palette { color: #ffc266; gray: cool }

:root { color-scheme: dark; --font-heading: "Iowan Old Style", Palatino, Georgia, serif; }
html, body { margin: 0; height: 100%; overflow: hidden; background: #0b1224; }
main { color: #dbe4f7; user-select: none; }
canvas { position: fixed; inset: 0; width: 100%; height: 100%; touch-action: none; }
p, figure { margin: 0; }
button.primary { background: #ffc266; border-color: #ffc266; color: #24180a; }

/* Each panel has cells of its own, so none can cover another, whatever the font or its words. */
.panels {
  position: fixed;
  inset: 0.9rem 0.75rem 1rem;
  display: grid;
  grid-template:
    "title  notices toolbar" auto
    ".      .       list" 1fr
    "legend helper  list" auto / 1fr minmax(0, 44rem) 1fr;
  gap: 0.5rem;
  pointer-events: none;
}
.toolbar, .helper, .facilities, dialog { pointer-events: auto; }

/* Words that lie straight on the town let taps through to it. */
.progress, .legend, .substation {
  pointer-events: none;
  font-variant-numeric: tabular-nums;
  text-shadow: 0 1px 6px #050914, 0 0 2px #050914;
}

.progress, .legend, .toolbar { border-radius: 0.5rem; background: #080e1ec4; box-shadow: 0 0 14px 14px #080e1ec4; }
.progress { grid-area: title; place-self: start; margin: 0.1rem 0.5rem 0; width: max-content; display: grid; gap: 0.2rem; }
.progress h1 { margin: 0; font: italic 400 1.45rem/1.2 var(--font-heading); color: #ffe3b3; }
.progress strong { font-size: 1.15rem; color: #ffc266; }
.progress progress { width: 100%; height: 3px; accent-color: #ffc266; }
.progress progress::-webkit-progress-value { background: #ffc266; }
.progress progress::-webkit-progress-bar { background: #2b3858; }
.town, .wait, .legend { font-size: 0.8rem; color: #a5b3d1; }

.legend { grid-area: legend; align-self: end; margin: 0 0.5rem 0.1rem; width: 11rem; }
.legend figcaption { font-size: inherit; color: inherit; }
.tints { height: 5px; margin: 0.25rem 0; border-radius: 3px; background: linear-gradient(to right, #27edbc, #30adff, #ad6fff, #ff59ce, #ff594b); }
.hours { display: flex; justify-content: space-between; }

.substation { position: fixed; translate: -50% -50%; padding: 0.15rem 0.45rem; border-radius: 0.5rem; font-size: 0.72rem; line-height: 1.2; text-align: center; white-space: nowrap; color: #a5b3d1; background: #070c1ae6; }
.substation b { display: block; color: #e6f1ff; font-weight: 600; }
.substation.over b { color: #ff6a5c; }

.pointing { cursor: pointer; }
.chosen { position: fixed; translate: -50% -50%; width: 2rem; height: 2rem; border: 2px solid #e6f1ff; border-radius: 0.5rem; pointer-events: none; }
.switch-card {
  position: fixed;
  z-index: 1;
  width: max-content;
  max-width: 15rem;
  padding: 0.45rem 0.7rem;
  border: 1px solid #2b3858;
  border-radius: 0.6rem;
  background: #0a1122;
  font-size: 0.8rem;
  line-height: 1.3;
  pointer-events: none;
}

/* A finger that taps it away mustn't press a button that it hides. */
@media (hover: none) {
  .switch-card.over-panel { pointer-events: auto; }
}
.switch-card p { color: #a5b3d1; }

.helper, .needs-gpu {
  box-sizing: border-box;
  border: 1px solid #2b3858;
  border-radius: 0.9rem;
  background: #0a1122e6;
}

.helper { grid-area: helper; place-self: end; width: min(44rem, 100%); padding: 0.55rem 0.6rem 0.55rem 1rem; display: flex; align-items: center; gap: 0.9rem; }
.hint { flex: 1; line-height: 1.3; }
.helper button { min-width: 5.5rem; }
.auto { display: flex; align-items: center; gap: 0.5rem; font-size: 0.8rem; font-weight: 400; color: #a5b3d1; white-space: nowrap; }
.finale { padding-block: 0.8rem; border-color: #8a6a3a; }
.finale h2 { margin: 0 0 0.15rem; font: italic 400 1.4rem/1.2 var(--font-heading); color: #ffe3b3; }
.finale p + p { margin-top: 0.3rem; }
.needs-gpu { position: fixed; top: 40%; left: 50%; translate: -50% 0; padding: 1rem 1.5rem; }

main { --sign-side: 1.5rem; }
.map-sign { position: fixed; translate: -50% -50%; border-radius: 22%; box-shadow: 0 0 3px #050914; pointer-events: none; }
.sign { display: grid; place-items: center; flex: none; box-sizing: border-box; width: var(--sign-side); height: var(--sign-side); border-radius: 22%; }
.sign svg { width: calc(var(--sign-side) * 0.64); height: calc(var(--sign-side) * 0.64); margin: 0; fill: currentColor; }
.sign[data-supply=on_grid] { background: #e6f1ff; color: #1553b8; }
.sign[data-supply=on_generator] { border: calc(var(--sign-side) / 12) dashed; background: #241a05; color: #ffd84d; }
.sign[data-supply=without_power] { background: linear-gradient(135deg, #c4201a 46%, #fff 47% 53%, #c4201a 54%); color: #fff; }
.sign[data-supply=without_power] svg { fill: none; }

.facilities { grid-area: list; place-self: end; width: 14rem; margin: 0; padding: 0; list-style: none; display: grid; gap: 0.2rem; }
.facilities li { display: grid; margin: 0; container-type: inline-size; }
.facility {
  display: grid;
  grid-template-columns: auto 1fr;
  align-items: center;
  gap: 0 0.45rem;
  padding: 0.2rem 0.4rem;
  border: 1px solid #2b3858;
  border-radius: 0.6rem;
  background: #0a1122e6;
  color: #a5b3d1;
  font-size: 0.75rem;
  font-variant-numeric: tabular-nums;
  line-height: 1.2;
  text-align: left;
}
.facility[aria-pressed=true] { border-color: #ffc266; background: #3a2c12; box-shadow: inset 0 0 0 1px #ffc266; }
.facility[data-supply=on_grid] { cursor: default; }
.facility .sign { grid-row: span 2; }
.facility b { color: #e6f1ff; font-weight: 600; }
.state > :last-child { font-weight: 600; }
.facility[data-supply=on_generator] .state { color: #ffd84d; }
.facility[data-supply=without_power] .state { color: #ff8a7d; }

/* Entries that stand side by side are narrow, and take more lines. */
@container (width < 13.5rem) {
  .facility { grid-template-columns: 1fr; position: relative; }
  .facility .sign { --sign-side: 1rem; position: absolute; top: 0.2rem; right: 0.3rem; }
  .where > *, .state > * { display: block; }
  .state > :last-child { font-weight: 400; }
}

.toolbar { grid-area: toolbar; place-self: start end; margin-right: 0.25rem; display: flex; gap: 0.25rem; }

dialog { background: #0e172e; border-color: #2b3858; }
.help { width: 44rem; max-width: calc(100vw - 2rem); padding: 0; --edge: 1.5rem; }
.help[open] { display: flex; flex-direction: column; gap: 0; }
.help-text { margin: 0; padding: var(--edge) var(--edge) 0.5rem; overflow-y: auto; border-bottom: 1px solid #2b3858; }
.help h2 { outline: none; }
.help dl { columns: 17rem; column-gap: 2rem; }
.help dl > * { break-inside: avoid; }
.help > button { flex: none; margin: 0.5rem var(--edge) 0.75rem auto; }
.help p { color: #c3cee6; }
.help-text > * + * { margin-top: 0.9rem; }
.key, .sign-key { padding: 0; list-style: none; display: grid; gap: 0.4rem; }
.sign-key { grid: repeat(3, auto) / auto-flow auto; }
.key li, .sign-key li { display: flex; align-items: center; gap: 0.7rem; margin: 0; }
.key svg { flex: none; width: 1.4rem; height: 1.4rem; border-radius: 50%; background: #0a1222; }

/* It has room for two notices. The toasts are drawn above the page, and are held within it. */
.notice-room { grid-area: notices; justify-self: center; width: min(36rem, 100%); height: 4.75rem; anchor-name: --notices; }
.toasts {
  position-anchor: --notices;
  --toasts-inset: anchor(top) auto auto anchor(left);
  width: anchor-size(width);
  max-height: anchor-size(height) !important;
  overflow: auto;
  scrollbar-width: none;
}
.toast { margin: 0; padding-block: 0.25rem; line-height: 1.25; animation: none; box-shadow: none; }
.toast + .toast { margin-top: 0.25rem; }
.toast :is(button:not(.toast-dismiss), kbd) { display: none; }

/* Windows are measured in ems, so a larger font gets the layout of a smaller window. */

/* The helper moves aside for the list of places. */
@media (width < 75em) {
  .panels {
    grid-template:
      "title  notices notices toolbar" auto
      "legend .       list    list" 1fr
      "helper helper  list    list" minmax(5rem, auto) / auto 1fr auto auto;
  }
  .notice-room { height: 5.75rem; }
  .toast { font-size: 0.8rem; }
  .panels:has(.finale) .legend { align-self: start; }
}

@media (height <= 31.25em) {
  .hint { font-size: 0.8rem; }
}

/* The title and the buttons leave the notices their room. */
@media (width < 54em) {
  .progress h1 { font-size: 1.2rem; }
}

@media (width < 48em) {
  .toolbar span { position: absolute; clip-path: inset(50%); width: 1px; overflow: hidden; }
}

@media (width <= 50em) {
  .helper { flex-wrap: wrap; justify-content: space-between; gap: 0.5rem; }
  .hint { flex-basis: 100%; }
  .legend { align-self: start; }
}

@media (width <= 40em) {
  .panels {
    grid-template:
      "title  notices toolbar" auto
      "legend .       ." 1fr
      "list   list    list" auto
      "helper helper  helper" auto / auto 1fr auto;
    row-gap: 0.2rem;
  }
  .legend { margin-top: 0.3rem; }
  .finale .hint { font-size: 0.8rem; }
  .facilities { width: 100%; grid-template-columns: repeat(3, 1fr); }
  .help { font-size: 0.8rem; --edge: 1rem; }
  .help-text > * + * { margin-top: 0.7rem; }
}

@media (width < 40em) and (orientation: portrait) {
  .panels {
    grid-template:
      "title   toolbar" auto
      "legend  legend" auto
      "notices notices" 1fr
      "list    list" auto
      "helper  helper" auto / 1fr auto;
  }
}

/* In a low window the result is too tall to go under the title, so it goes beside it. */
@media (36em <= width < 75em) and (height <= 31.25em) {
  .panels:has(.finale) {
    grid-template:
      "title  notices toolbar" auto
      "legend helper  helper" auto
      "list   helper  helper" 1fr / auto 1fr auto;
  }
  .panels:has(.finale) .facilities { justify-self: start; width: 14rem; grid-template-columns: none; }
}
