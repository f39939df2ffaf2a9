@import "stet/look";
@import "./styles/scene.css";
@import "./styles/junction.css";
@import "./styles/answer.css";
@import "./styles/codex.css";
@import "./styles/wreckage.css";
@import "./styles/reckoning.css";
@import "./styles/rival.css";

@palette { color: #f0a93b; gray: warm }

/* It's always night in a mine. */
:root {
  color-scheme: dark;
  --font-heading: "Iowan Old Style", "Palatino Linotype", Palatino, Georgia, "Liberation Serif", serif;
  --font-size: 15px;
  --radius: 10px;

  --rock: #150f0c;
  --timber: #241a15;
  --timber-edge: #453226;
  --lamp: #ffc46b;
  --ghost: #8ff5d2;
  --doom: #ff8266;
  --rival: #a9c8ff;
  --paper: #f3e7cf;
  --ink: #2b1d14;
}

html, body { background: var(--rock) }

/* The page narrows on a short screen, so that the picture leaves room for the buttons below it. */
.mine { max-width: clamp(1080px, 228vh - 540px, 1440px); margin-inline: auto; padding: 0 20px 32px }

.masthead { display: flex; flex-wrap: wrap; align-items: center; gap: 2px 12px; min-height: 60px; padding-block: 8px }
.masthead h1 { margin: 0 auto 0 0; color: var(--lamp); font-size: 1.65rem; letter-spacing: 0 }
.masthead .progress { margin: 0; color: var(--muted-foreground) }

.workings { display: grid; grid-template-columns: minmax(0, 1fr) 340px; gap: 20px; align-items: start }

.workings aside { display: grid; gap: 18px }

.actions { display: flex; flex-wrap: wrap; justify-content: flex-end; gap: 10px }
.actions button { height: auto; min-height: 44px; padding: 8px 18px; font-size: 1rem; white-space: normal }

@media (max-width: 960px) {
  .workings { grid-template-columns: minmax(0, 1fr) }
}

@media (max-width: 600px) {
  .mine { padding-inline: 10px }
  .masthead h1 { flex-basis: 100%; font-size: 1.35rem }
  .masthead .progress { margin-right: auto }
  .masthead button { padding-inline: 4px }
  .actions button { flex: 1 1 auto }
}
