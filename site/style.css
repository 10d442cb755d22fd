@import "stet/look";
@palette { color: #f0a04b; gray: cool }

:root {
  --font-size: 14px;
  --serif: Georgia, "Times New Roman", serif;

  /* Grounds and lines. */
  --night: #04050b;
  --shade: #0a0b1a99;
  --wash: #ffffff0a;
  --line: #ffffff1c;

  /* Plain words, from the strongest to the weakest. */
  --bright: #fff;
  --prose: #d5d3e6;
  --faint: #a3aac6;

  /* Accents. */
  --cream: #ffe2b8;
  --gold: #ffcf87;
  --amber: #e9b36f;
  --mint: #8af0d2;
  --ice: #c4ebff;
}

html, body { margin: 0; background: var(--night); }

/* On a phone the parts are stacked, and the page scrolls. */
main { position: relative; display: grid; grid-template-columns: 100%; background: var(--night); }
canvas { display: block; }
#sky { width: 100%; height: min(100vw, 100dvh); touch-action: pan-y; }
.title, .forecast, .controls, .inspector { padding: 16px; }
.no-gpu { position: absolute; grid-row: 2; inset: 72px 0 auto; width: fit-content; margin: auto; pointer-events: none; }

.title h1 { margin: 0; font: italic 500 28px/1.1 var(--serif); letter-spacing: 0; color: var(--cream); }
.title p { margin: 8px 0 0; color: var(--prose); }

/* The advice takes no room, so that the sky doesn't move under a finger when it appears. */
.title { position: relative; }
.title .advice { position: absolute; top: 100%; max-width: 270px; font-size: 13px; color: var(--gold); pointer-events: none; }
.advice { text-shadow: 0 0 2px var(--night), 0 0 3px var(--night), 0 0 4px var(--night), 0 0 6px var(--night); }

.tally { display: flex; gap: 8px; margin: 14px 0 0; }
.tally div { flex: 1; display: flex; flex-direction: column-reverse; }
.tally dt { font-size: 12px; color: var(--faint); }
.tally dd { margin: 0; font-size: 22px; line-height: 1.2; font-variant-numeric: tabular-nums; }

/* Each part of the forecast keeps one size, with or without its words, so that nothing jumps. */
.forecast { font-size: min(12px, 3.75vw); line-height: 16px; white-space: nowrap; color: var(--faint); }
.forecast :is(h2, p, dl, dt, dd) { margin: 0; color: inherit; }
.forecast dt { font-size: inherit; }
.forecast header { display: flex; justify-content: space-between; align-items: baseline; height: 22px; }
.forecast h2 { font: italic 500 1.45em/20px var(--serif); letter-spacing: 0; color: var(--cream); }
.forecast header p { color: var(--gold); }
.figures { display: grid; grid-template-columns: repeat(3, minmax(0, 1fr)); }
.figures .figure { height: 22px; font-size: 1.67em; line-height: 22px; font-variant-numeric: tabular-nums; color: var(--bright); }
.difference { height: 16px; }
.better { color: var(--mint); }
.worse { color: #ff9d8f; }
.chart { height: 54px; margin-top: 3px; background: linear-gradient(var(--wash) 36px, #0000 0); }
.bars { position: relative; display: flex; height: 36px; margin-bottom: 2px; }
.bars button { position: relative; flex: 1; min-width: 0; min-height: 0; height: 100%; padding: 0; border-radius: 0; }
.bars span { position: absolute; bottom: 0; }
.bars .unchanged { inset-inline: 1px; background: #ffffff38; }
.bars .coming { inset-inline: 22%; background: var(--amber); }
.bars .picked .coming { background: var(--bright); }
.bars .present { top: -3px; bottom: -2px; width: 2px; margin-left: -1px; background: var(--ice); box-shadow: 0 0 0 1px var(--night); pointer-events: none; }
.extremes { display: grid; grid-template-columns: 1fr 1fr; height: 24px; }
.extremes button { min-height: 0; height: 24px; padding: 0; font-size: inherit; color: inherit; }
.extremes u { text-underline-offset: 3px; }

.controls { display: grid; gap: 6px; align-content: end; }
.hint { margin: 6px 0 0; font-size: 13px; color: var(--faint); }
.hint b { color: var(--bright); }
.building { display: flex; gap: 12px; }
.undo { padding-inline: 10px; font-size: 13px; }
.playback { display: flex; gap: 6px; margin-top: 12px; }
.segmented { display: flex; flex: 1; background: var(--shade); }
.segmented button { flex: 1; padding-inline: 6px; font-size: 13px; }
.segmented [aria-pressed=true] { background: #ffffff24; color: var(--cream); }
.playback .icon { background: var(--shade); }

.role-camera { color: var(--gold); }
.role-relay { color: #dbe6ff; }
.role-station { color: var(--mint); }

/* It doesn't shrink, and the browser doesn't scroll to follow its rows, so the page never jumps. */
.inspector { display: flex; flex-direction: column; min-height: var(--tallest); overflow-anchor: none; }
.inspector header { display: flex; align-items: start; }
.inspector hgroup { flex: 1; min-width: 0; margin: 0; }
.inspector h2 { margin: 0; font: italic 500 22px/32px var(--serif); }
.inspector hgroup p { margin: 0; font-size: 13px; white-space: nowrap; color: var(--faint); }
.inspector .hint { font-size: 12px; }
.prospect { flex: none; height: 32px; margin: 2px 0 4px; font-size: min(12px, 3.75vw); line-height: 16px; color: var(--prose); }

.axis, .track { display: grid; align-items: center; font-size: 12px; }
.axis { grid-template-columns: 58px 1fr auto; color: var(--faint); }
.contacts { min-height: 0; overflow-y: auto; scrollbar-width: thin; }
.track { grid-template-columns: 58px 1fr; }
.track button { min-height: 0; height: 17px; padding: 0; font-size: 12px; text-align: left; }
.track.idle button { opacity: 0.55; }
.track svg { width: 100%; height: 9px; border-radius: 2px; background: var(--wash); }
.contact { fill: #36507f; }
.memory { margin-top: 8px; line-height: 1.3; color: var(--faint); }
.memory b { display: block; font-weight: 400; color: var(--bright); }
.memory svg { height: 32px; fill: var(--amber); }

.ground { display: grid; justify-content: center; gap: 6px; padding: 10px 8px; border-top: 1px solid var(--line); }
#panorama { width: calc(100vw - 16px); aspect-ratio: 6 / 1; border-radius: 6px; cursor: pointer; }

/* The caption keeps one size as its words change, so that nothing else has to move. In a window
   that's narrower than a phone, its words shrink, so that the shortest route still fits two lines. */
.caption { display: grid; grid-template-columns: minmax(0, 1fr); gap: 2px 20px; align-content: start; width: 0; min-width: 100%; height: 68px; overflow: hidden; font-size: min(13px, 4vw); line-height: 20px; }
.progress { display: flex; gap: 12px; margin: 0; white-space: nowrap; }
.route { height: 40px; color: var(--faint); }
.route ol, .route li { display: inline; margin: 0; padding: 0; }
.route ol { margin-inline: 0.615em; }
.route li { display: inline-block; }
.route li + li::before { content: "→"; display: inline-block; text-shadow: none; margin-inline: 0.385em; color: #69708f; }
.route small { font-size: 0.923em; line-height: 1; color: var(--faint); }
.route .current { text-shadow: 0 0 8px currentColor; text-decoration: underline; text-underline-offset: 4px; }
.outcome { display: inline-block; color: var(--ice); font-variant-numeric: tabular-nums; }

.help { width: min(52rem, 100vw - 24px); }
.help h2 { outline: none; }
.help p { color: inherit; }
.help .shortcuts { display: block; columns: 3 15rem; font-size: 13px; }

/* In a window that's narrower than a phone, a row of buttons would push the controls off its edge. */
@media (max-width: 299px) {
  .segmented { flex-wrap: wrap; }
}

/* In a wider window, the panels go on the two sides of the sky. */
@media (min-width: 960px) and (min-height: 560px) {
  main { height: 100dvh; grid-template: auto minmax(0, 1fr) auto / 290px minmax(0, 1fr) 290px; }
  #sky { grid-area: 1 / 2 / 3 / 3; height: 100%; min-height: 0; touch-action: none; mask: linear-gradient(90deg, #0000, #000 28px calc(100% - 28px), #0000); }
  .no-gpu { grid-row: auto; top: 40dvh; }
  .title { grid-area: 1 / 1; z-index: 1; align-self: start; padding: 20px 0 0 20px; pointer-events: none; }
  .controls { grid-area: 2 / 1; z-index: 1; align-self: end; padding: 0 16px 16px 20px; }
  .forecast { grid-area: 1 / 3; z-index: 1; padding: 14px 20px 0 0; }
  .inspector { grid-area: 2 / 3; z-index: 1; min-height: 0; padding: 4px 20px 8px 0; }
  .ground { grid-area: 3 / 1 / 4 / 4; gap: 4px; padding-block: 8px 2px; }
  #panorama { width: min(100vw - 40px, 120dvh); }
  .caption { grid-template-columns: auto minmax(0, 1fr); height: 40px; overflow: visible; }
  .route { text-align: right; }

  /* In a low window, the contacts would have only a few rows, so the whole timetable scrolls. */
  @media (max-height: 639px) {
    .inspector { display: block; overflow-y: auto; scrollbar-width: thin; }
  }

  /* The advice has no room but the instructions'. A touch screen's words and buttons are larger, so
     it runs short in a higher window. */
  @media (max-height: 639px), (max-height: 719px) and (pointer: coarse) {
    .under-advice { visibility: hidden; }
  }

  /* On a touch screen, the instructions have no room but the tagline's. */
  @media (max-height: 639px) and (pointer: coarse) {
    .tagline { display: none; }
  }

  /* When the orbits would clear the panels anyway, the sky runs on behind them. */
  @media (min-width: 1150px) and (min-aspect-ratio: 29 / 20) {
    #sky { grid-area: 1 / 1 / 3 / 4; mask: none; }
  }
}
