@import "stet/look";
@palette { color: #f0a04b; gray: cool }

html, body { margin: 0; background: #05060f; }
main { position: relative; display: grid; grid-template: minmax(0, 1fr) auto / 100%; height: 100dvh; }
canvas { display: block; }

#sky { grid-area: 1 / 1; width: 100%; height: 100%; touch-action: none; }

.ground { display: grid; justify-content: center; gap: 6px; padding: 10px 16px; border-top: 1px solid #ffffff14; background: #04050b; }
#panorama { width: min(100vw - 32px, 132dvh); aspect-ratio: 6 / 1; border-radius: 6px; }
.progress { display: flex; gap: 12px; margin: 0; font-size: 13px; }

.no-gpu { position: absolute; inset: 45% 0 auto; width: fit-content; margin: auto; }
