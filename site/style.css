@import "stet/look";

@palette { color: #0f6f96 }

:root {
  --radius: 14px;
  --font-sans: ui-rounded, "Nunito", "Varela Round", "Trebuchet MS", system-ui, sans-serif;
  --font-heading: var(--font-sans);
  --ink: #17384a;
  --soft-ink: #41626f;
  --lip: 0 3px 0 rgb(20 70 80 / 0.16);
}

/* A scrollbar that came and went with the score would shift the bath under the pointer. */
html { overflow-y: scroll }

/* That overrides Stet's look, which stops the page from scrolling behind a dialog. A touch screen's
   scrollbar takes up no room, so there the look can have its way. */
@media (pointer: coarse) { html:has(:modal) { overflow-y: revert-layer } }

/* The bathroom floor. */
body {
  min-height: 100dvh;
  color: var(--ink);
  background:
    linear-gradient(90deg, #dcf1ea 3px, transparent 0) 0 0 / 72px 72px,
    linear-gradient(#dcf1ea 3px, transparent 0) 0 0 / 72px 72px,
    repeating-conic-gradient(#c9e8df 0 25%, #c3e4da 0 50%) 0 0 / 144px 144px;
}

main { max-width: 1800px; margin: 0 auto; padding: 14px 22px; background: none; color: var(--ink) }
main > header { display: flex; flex-wrap: wrap; align-items: center; gap: 8px 20px }
h1 { margin: 0 auto 0 0; font-size: 1.7rem; font-weight: 800; color: #0f5f82; text-shadow: 0 2px 0 white }

[role="tablist"] { display: flex; gap: 6px; padding: 8px 6px 6px; border: 0; box-shadow: none }

[role="tab"] {
  position: relative;
  min-width: 40px;
  height: 40px;
  margin: 0;
  padding: 0 12px;
  justify-content: center;
  border: 0;
  border-radius: 20px;
  background: white;
  box-shadow: var(--lip);
  color: var(--ink);
  font-weight: 700;
}

[role="tab"][aria-selected="true"] { background: var(--ink); color: white }

.level {
  display: grid;
  grid-template:
    "brief guests" auto
    "bath guests" auto
    "toys guests" 1fr / minmax(0, 1fr) 280px;
  gap: 10px 18px;
  margin: 0;
  padding: 14px 0 0;
}

.level > hgroup { grid-area: brief }
.level > hgroup h2 { margin: 0; font-size: 1.3rem; font-weight: 800 }
.level > hgroup p { margin: 2px 0 0; font-size: 1rem; color: var(--ink) }

/* art/stage.stet draws to these proportions. */
#bath {
  grid-area: bath;
  justify-self: center;
  width: min(100%, max(560px, (100dvh - 245px) * 28 / 14.5));
  aspect-ratio: 28 / 14.5;
  contain: size;
  border-radius: 40px;
  cursor: pointer;
  touch-action: pinch-zoom;
}

/* bath.stet gives this a height, to keep the page from getting shorter. */
.page-prop { position: absolute; top: 0; width: 1px; visibility: hidden }

.toy-box { grid-area: toys; align-self: start; display: flex; flex-wrap: wrap; justify-content: center; align-items: center; gap: 8px 14px }
.tools { display: flex; flex-wrap: wrap; justify-content: center; gap: 8px }
.history { display: flex; padding: 4px; border-radius: 24px; background: rgb(255 255 255 / 0.65) }
.history button { color: var(--ink) }

.tool {
  height: 56px;
  gap: 6px;
  padding: 0 10px 0 6px;
  border: 3px solid transparent;
  border-radius: 16px;
  background: white;
  box-shadow: var(--lip);
  color: var(--ink);
  font-weight: 700;
  line-height: 1.2;
  text-align: start;
}

.tool[aria-pressed="true"] { border-color: var(--ink); background: #fff6d6 }
.tool canvas { width: 32px; height: 32px }
.tool svg { width: 26px; height: 26px; margin: 3px }
.tool small { display: block; color: var(--soft-ink); font-weight: 400 }
.tool.used-up canvas { opacity: 0.35 }

aside { grid-area: guests; display: flex; flex-direction: column; gap: 8px }
.guests { display: grid; gap: 8px; margin: 0; padding: 0; list-style: none }

.guest {
  --mood: #c9302c;
  display: grid;
  grid-template-columns: 48px 1fr;
  align-items: center;
  gap: 9px;
  margin: 0;
  padding: 8px 11px 8px 8px;
  border-radius: 16px;
  background: white;
  box-shadow: var(--lip);
}

.guest.happy { --mood: #14804f }
.guest canvas { width: 48px; height: 48px; border-radius: 50%; background: #a8e0f0 }
.guest > div { display: grid; grid-template-columns: 1fr auto; align-items: baseline; gap: 3px 4px }
.guest h3 { margin: 0; font-size: 0.9rem; font-weight: 700 }
.guest h3 small { color: var(--soft-ink); font-size: 0.72rem; font-weight: 400 }
.guest p { grid-column: 1 / -1; margin: 0; color: var(--soft-ink); font-size: 0.76rem }
.waves { color: var(--mood); font-size: 0.9rem; font-variant-numeric: tabular-nums; white-space: nowrap }

.gauge { grid-column: 1 / -1; position: relative; height: 12px; border-radius: 6px; background: #e9f0f2; overflow: hidden }
.wish { position: absolute; inset: 0 75% 0 0; background: #a9e5c3 }
.wish.high { inset: 0 0 0 75% }
.reading { position: absolute; inset: 3px auto 3px 0; border-radius: 3px; background: var(--mood); transition: width 0.3s }

.score { display: grid; gap: 6px; padding: 12px 14px; border-radius: 16px; background: rgb(255 255 255 / 0.65) }
.score h3 { display: flex; align-items: center; gap: 8px; margin: 0; font-size: 1.05rem; font-weight: 800 }
.score p { margin: 0; color: var(--soft-ink); font-size: 0.8rem }
.score.won { background: #fff6d6; box-shadow: var(--lip); animation: pop 0.45s }
.score button { height: 40px; font-weight: 700 }
.beat-that { display: flex; align-items: center; gap: 6px }
.beat-that button { flex: 1 0 auto }
.beat-that .link-field { min-width: 0; height: 40px; min-height: 0 }

.level.making { grid-template: "brief name guests" auto "bath bath guests" auto "toys toys guests" 1fr / minmax(0, 1fr) 280px 304px }
.puzzle-name { grid-area: name; align-self: center; display: flex; align-items: center; gap: 8px; font-weight: 700 }
.puzzle-name input { flex: 1; min-width: 0 }
ul.tools { margin: 0; padding: 0; list-style: none }
li.tool { display: flex; align-items: center; margin: 0; background: rgb(255 255 255 / 0.45); box-shadow: none; font-size: 0.875rem }
.invitations { display: grid; grid-template-columns: repeat(3, 1fr); gap: 0 4px; margin: 0; padding: 8px 14px; border: 0; border-radius: 16px; background: rgb(255 255 255 / 0.65) }
.invitations legend { float: left; grid-column: 1 / -1; margin: 0 0 2px; padding: 0; color: var(--soft-ink); font-size: 0.8rem; font-weight: 400 }
.invitations label { align-content: center; align-items: center; gap: 5px; min-height: 32px; margin: 0; font-size: 0.8rem; font-weight: 700 }
.making .guests { align-items: start }
.sortable { gap: 6px }
.sortable-row { gap: 0; padding: 0 0 0 4px; border: 0; border-radius: 16px }
.sortable-row .guest { flex: 1; grid-template-columns: 40px 1fr; gap: 7px; padding: 4px 10px 4px 0; background: none; box-shadow: none }
.sortable-row .guest canvas { width: 40px; height: 40px }
.readiness { grid-template-columns: 1fr 1fr }
.readiness :is(h3, p) { grid-column: 1 / -1 }

.medal { display: grid; place-items: center; width: 22px; height: 22px; border: 2px solid white; border-radius: 50%; background: #14804f; color: white }
.medal svg { width: 12px; height: 12px; stroke-width: 3.5 }
.medal.gold { background: #ffc21f; color: #7a4d00 }
.medal.gold svg { fill: currentColor; stroke-width: 1 }
[role="tab"] .medal { position: absolute; top: -7px; right: -5px }

@keyframes pop { 40% { scale: 1.05 } }

.options { display: grid; gap: 8px; padding: 10px 14px; border-radius: 16px; background: rgb(255 255 255 / 0.65) }
.options label { font-weight: 700 }
.options p { margin: 0; color: var(--soft-ink); font-size: 0.8rem }
.options .segmented { display: flex; width: 100% }
.options .segmented button { flex: 1 }

main > header > button { color: var(--ink) }
main > header > button svg { width: 22px; height: 22px }
dialog.help, dialog.puzzles { width: min(42rem, 100vw - 2rem); max-width: none }
.help header, .puzzles header { display: flex; align-items: center; justify-content: space-between }
.help .shortcuts { display: grid; grid-template-columns: repeat(auto-fit, minmax(15rem, 1fr)); column-gap: 2rem }
.help li + li { margin-top: 6px }

.puzzles-button { height: 40px; min-height: 0; margin-top: 2px; padding: 0 12px; border: 0; border-radius: 20px; background: white; box-shadow: var(--lip); font-weight: 700 }
.puzzles-button.current { background: var(--ink); color: white }
main > header > .puzzles-button svg { width: 16px; height: 16px }
.puzzles li { flex-wrap: wrap; gap: 6px 8px }
.puzzles .open { flex: 1 1 8rem; display: grid; gap: 0; justify-content: start; min-width: 0; min-height: 40px; text-align: start }
.puzzles .name { font-weight: 700 }
.link-field { width: 100%; font-size: 0.8rem }

/* A puzzle's name is shown as it was typed, however that was. */
.level > hgroup bdi, .puzzles .name, dialog.confirm h2 { white-space: pre-wrap; overflow-wrap: anywhere; tab-size: 1 }

@media (max-width: 1000px) {
  .level { grid-template: "brief" "bath" "toys" "guests" / minmax(0, 1fr) }
  .level.making { grid-template: "brief" "name" "bath" "toys" "guests" / minmax(0, 1fr) }
  .guests { grid-template-columns: repeat(auto-fit, minmax(260px, 1fr)) }
  [role="tablist"] { order: 1; width: 100% }
}

/* Phones

   The first screen has all that's needed to play, and the cards and switches come after it. A phone
   gets these, in this order:

   1. The rules for every phone.
   2. One of two layouts, upright or on its side.
   3. One of five sizes of toy box, by its layout and its height.
   4. A tighter header and score, if it's narrow. */

/* 1. Every phone. This query is those of the two layouts together. */
@media (width <= 620px), (height <= 500px), (height <= 620px) and (pointer: coarse) {
  /* The screen's width is shared by two margins, the bath, a gutter and the toy box's column. */
  :root {
    --page-margin: 8px;
    --gutter: 6px;
    --bath-column: calc(100vw - 2 * var(--page-margin) - var(--gutter) - var(--toy-column));
  }

  main { padding: 4px var(--page-margin) 8px }
  h1 { font-size: 1.3rem }
  [role="tablist"] { gap: 3px; padding: 7px 5px 3px 0 }
  [role="tab"] { flex: 1 0 auto; min-width: 30px; height: 34px; min-height: 0; padding: 0 7px; font-size: 0.8rem }
  .puzzles-button { gap: 4px; height: 34px; padding: 0 9px; font-size: 0.8rem }

  /* This stretches the first three rows to the foot of the screen, and the bath takes what's left of them. */
  .level::before { content: ""; grid-area: 1 / 1 / 4; height: calc(100dvh - var(--header-room)); pointer-events: none }
  .level { gap: var(--gutter); padding-top: 4px }
  .level > hgroup h2 { font-size: 1.05rem }
  .level > hgroup p { font-size: 0.8rem; line-height: 1.3 }
  #bath { width: auto; height: 100%; align-self: center }

  /* A tool is small, with its name beside its picture, unless its size in part 3 says otherwise. */
  .toy-box, .tools { gap: var(--toy-gap, 3px) }

  .tool {
    flex-direction: var(--tool-flow, row);
    justify-content: var(--tool-align, start);
    gap: var(--tool-gap, 3px);
    width: var(--tool-width, auto);
    height: var(--tool-height);
    padding: 0 var(--tool-padding, 2px);
    border-width: var(--tool-border, 2px);
    border-radius: var(--tool-radius, 12px);
    font-size: var(--tool-font, 0.66rem);
    line-height: var(--tool-leading, 1.1);
    text-align: var(--tool-align, start);
    white-space: var(--tool-wrap, nowrap);
  }

  .tool canvas { width: var(--tool-picture, 20px); height: var(--tool-picture, 20px) }
  .tool svg { width: var(--tool-icon, 20px); height: var(--tool-icon, 20px); margin: var(--tool-icon-margin, 0) }
  .tool small { font-size: inherit }
  .history { flex-direction: var(--tool-flow, row); padding: var(--history-padding, 0) }

  aside { display: contents }
  .guests { grid-area: guests }
  .options { grid-area: options }
  .score { grid-area: score; align-content: center; gap: var(--score-gap, 0 8px); padding: var(--score-padding, 4px) 10px }
  .score.won { animation: none }
  .score h3 { gap: 5px; font-size: 0.9rem }
  .score p { font-size: 0.7rem; line-height: 1.2 }

  /* However long a puzzle's name is, it takes no more room than a level's brief. */
  .level.puzzle > hgroup { max-height: var(--brief-room); overflow: clip }
  .level.puzzle > hgroup h2 { font-size: 0.9rem }

  .making .link-field { grid-area: link }
  .puzzle-name { font-size: 0.8rem }
  .puzzle-name input { height: 34px; min-height: 0 }
  li.tool { font-size: 0.66rem }
  .readiness h3 { font-size: 0.8rem }
  .readiness button { height: 34px; min-height: 0 }

  /* At the foot of the screen, a notice would hide the score. */
  .toasts { --toasts-inset: 4px auto auto calc(2 * var(--page-margin)) }
}

/* 2. Upright, the bath stands on end, with the toy box down its side and the score at its foot. */
@media (width <= 500px), (width <= 620px) and (height >= 501px) {
  main > header { gap: 0 }
  main > header > button { margin-block: -6px }
  .puzzles-button { height: 28px; margin-top: -6px }

  .level {
    --header-room: 88px;
    --brief-room: 72px;
    --score-room: 60px;
    grid-template: "brief brief" auto "bath toys" 1fr "score score" var(--score-room) "guests guests" "options options" / minmax(0, 1fr) var(--toy-column);
  }

  #bath { max-height: calc(var(--bath-column) * 28 / 14.5); aspect-ratio: 14.5 / 28 }

  .toy-box, .tools { flex-direction: column; flex-wrap: nowrap }
  .toy-box { --tool-width: var(--toy-column); align-self: center }

  .score:has(button) { grid-template-columns: 1fr auto }
  .score p { grid-row: 2 }
  .score button, .beat-that { grid-area: 1 / 2 / 3; align-self: center }
  .beat-that { display: grid; gap: 2px; width: 108px }
  .beat-that button { grid-area: auto }
  .beat-that:has(.link-field) button { height: 32px; min-height: 0 }
  .beat-that .link-field { height: 18px; padding: 0 6px; font-size: 0.7rem }

  .level.making { grid-template: "brief brief" auto "name name" auto "bath toys" 1fr "score score" var(--score-room) "link link" "guests guests" "options options" / minmax(0, 1fr) var(--toy-column) }
  .level.making::before { grid-row: 1 / 5 }
  .level.making > hgroup { font-size: 0.8rem; line-height: 1.3 }
  .level.making > hgroup :is(h2, p) { display: inline; margin-inline-end: 8px; font-size: inherit; line-height: inherit }
  .score.readiness { grid-template-columns: 1fr auto auto; align-items: center; padding-block: 0 }
  .readiness p { grid-column: 1 }
  .readiness button { grid-area: 2 / auto }
}

/* 2. On its side, the bath lies flat, with the toy box and the score beyond the taps. */
@media (width >= 501px) and (height <= 500px), (width >= 621px) and (height <= 620px) and (pointer: coarse) {
  :root { --toy-column: 224px }

  main { padding-top: 0 }
  main > header { flex-wrap: nowrap; gap: 8px }
  [role="tablist"] { order: 0; width: auto }

  .level {
    --header-room: 52px;
    --brief-room: 38px;
    grid-template: "brief toys" auto "bath toys" 1fr "bath score" auto "guests guests" "options options" / minmax(0, 1fr) var(--toy-column);
  }

  .level > hgroup { font-size: 0.8rem; line-height: 1.3 }
  .level > hgroup h2 { display: inline; margin-inline-end: 8px; font-size: 0.9rem; line-height: 1 }
  .level > hgroup p { display: inline }
  #bath { max-height: calc(var(--bath-column) * 14.5 / 28) }

  .tools { display: grid; grid-template-columns: 1fr 1fr; width: 100% }

  .level.making { grid-template: "brief name" auto "bath toys" 1fr "bath score" auto "link link" "guests guests" "options options" / minmax(0, 1fr) var(--toy-column) }
  .making .toy-box { display: grid; grid-template-columns: 1fr 1fr }
  .making .tools { display: contents }

  /* A notice starts one margin into the bath's column and ends with it, clear of the toy box. */
  .toasts { max-width: calc(var(--bath-column) - var(--page-margin)); font-size: 0.8rem }
}

/* 3. Upright, and 800 or more high. The tools are large, with each name under its picture. */
@media (width <= 620px) and (height > 799px) {
  :root {
    --toy-column: 58px; --toy-gap: 5px; --history-padding: 4px;
    --tool-height: auto; --tool-border: 3px; --tool-radius: 16px; --tool-leading: 1.2;
    --tool-flow: column; --tool-align: center; --tool-wrap: normal; --tool-gap: 0; --tool-padding: 0;
    --tool-picture: 24px; --tool-icon: 26px; --tool-icon-margin: 3px;
  }
}

/* 3. Upright, and 680 to 799 high. The tools are small, with each name under its picture. */
@media (width <= 620px) and (679px < height <= 799px) {
  :root {
    --toy-column: 58px;
    --tool-height: auto; --tool-radius: 16px;
    --tool-flow: column; --tool-align: center; --tool-wrap: normal; --tool-gap: 0; --tool-padding: 0;
  }

  .history button { width: 44px; height: 32px; min-height: 0 }
}

/* 3. Upright, and up to 679 high. The bath is narrow enough to leave room for a wider column. */
@media (width <= 500px) and (height <= 679px), (width <= 620px) and (501px <= height <= 679px) {
  :root { --toy-column: 104px; --tool-height: 38px }

  .toy-box button { min-height: 0 }
  .history button { width: 34px; min-width: 0; height: var(--tool-height) }
}

/* 3. On its side, and 390 or more high. The tools are large. */
@media (width >= 501px) and (389px < height <= 500px), (width >= 621px) and (389px < height <= 620px) and (pointer: coarse) {
  :root {
    --toy-gap: 6px; --history-padding: 4px; --score-gap: 3px; --score-padding: 6px;
    --tool-height: 48px; --tool-border: 3px; --tool-radius: 16px; --tool-leading: 1.2;
    --tool-font: 0.7rem; --tool-wrap: normal;
    --tool-picture: 24px; --tool-icon-margin: 2px;
  }
}

/* 3. On its side, and up to 389 high. Three rows of tools share the height that's left by the header,
   the history and a smaller score. */
@media (width >= 501px) and (height <= 389px) {
  :root {
    --height-besides-tools: 224px;
    --tool-height: clamp(32px, (100dvh - var(--height-besides-tools)) / 3, 48px);
    --tool-icon-margin: 2px; --score-gap: 2px 8px;
  }

  .toy-box button { min-height: 0 }
  .history button { height: 32px }
  .score button, .beat-that .link-field { height: 32px; min-height: 0; font-size: 0.8rem }
}

/* 4. Upright, and up to 389 wide. The buttons are narrower. */
@media (width <= 389px) {
  [role="tablist"] { gap: 2px }
  [role="tab"] { min-width: 24px; padding: 0 5px }
  .score button { padding-inline: 8px; font-size: 0.8rem }
}

/* 4. Upright, and up to 359 wide. The header also keeps to two rows, and the score gets another line. */
@media (width <= 359px) {
  h1 { font-size: 1.1rem; line-height: 1.4 }
  .level { --score-room: 76px }
  .score h3 { font-size: 0.8rem }
}

/* 4. On its side, and up to 720 wide. The title wraps, and Puzzles is only its icon. */
@media (501px <= width <= 720px) and (height <= 500px), (621px <= width <= 720px) and (height <= 620px) and (pointer: coarse) {
  h1 { flex: 1; font-size: 1rem; line-height: 1 }
  .puzzles-button { gap: 0; font-size: 0 }
}
