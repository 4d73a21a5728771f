@import "stet/look";

@palette { color: #38b6f0 }

:root {
  color-scheme: dark;
  --font-size: 14px;
  --page: #080e1b;
  --panel: #101a2c;
  --well: #0a1220;
  --edge: #21304a;
  --grid-line: #ffffff0d;
  --good: #6ee7a0;

  /* Amber and red mean trouble, so no shot has either color. */
  --starved: #ffbe3d;
  --paused: #ff5a5f;
  --paused-text: #ff8589;
  --spare: #a3aec2;
}

/* The look's grays are tinted to match the night. Only a printout is light. */
:root {
  --background: light-dark(white, #101a2c);
  --card: light-dark(white, #101a2c);
  --popover: light-dark(white, #152137);
  --muted: light-dark(white, #18253c);
  --secondary: light-dark(white, #1d2c46);
  --accent: light-dark(white, #20304c);
  --border: light-dark(#ddd, #21304a);
}

.shot-0 { --shot: #3fc1ff }
.shot-1 { --shot: #3fe0b0 }
.shot-2 { --shot: #a893ff }
.shot-3 { --shot: #f58fd8 }
.shot-4 { --shot: #a9dd62 }
.shot-5 { --shot: #6b93ff }
.shot-6 { --shot: #cfe6ee }
.shot-7 { --shot: #c9ab8c }

body { background: var(--page) }

.app {
  min-height: 100dvh;
  padding: 0 16px 24px;
  background: var(--page);
  font-variant-numeric: tabular-nums;
}

.app > header { display: flex; flex-wrap: wrap; align-items: center; gap: 8px 16px; padding: 10px 4px }

h1 { display: flex; align-items: center; gap: 8px; margin: 0; font-size: 19px }
h1 svg { color: var(--primary-text) }

.app > .alert { margin: 0 0 12px }
.toolbar { --gap: 4px; margin-left: auto }

/* A notice may have a long shot name in it. */
.app [data-kind] { overflow-wrap: anywhere }

main { display: grid; grid-template-columns: minmax(0, 1fr) 350px; align-items: start; gap: 12px }
aside { display: grid; grid-template-columns: minmax(0, 1fr); gap: 12px }

.panel {
  display: grid;
  grid-template-columns: minmax(0, 1fr);
  align-content: start;
  gap: 10px;
  padding: 14px;
  border: 1px solid var(--edge);
  border-radius: 12px;
  background: var(--panel);
}

.panel h2 { display: flex; align-items: center; gap: 8px; margin: 0; font-size: 15px }
.panel p { margin: 0 }

.field-grid { display: grid; grid-template-columns: repeat(2, minmax(0, 1fr)); align-items: end; gap: 12px; width: 100% }

/* On a narrow screen the night scrolls sideways, so that its blocks stay large enough to hold. */
.scroller { overflow-x: auto }
.tracks { --gutter: 52px; position: relative; min-width: 640px; margin-right: 2px }
.track { display: grid; grid-template-columns: var(--gutter) minmax(0, 1fr) }

.track > :first-child {
  align-content: center;
  padding-right: 7px;
  color: var(--muted-foreground);
  font-size: 10px;
  text-align: right;
}

/* The review moves below the calendar on a narrow screen, so the header keeps its total in sight. */
.header-total { display: none }

@media (max-width: 1180px) {
  main { grid-template-columns: minmax(0, 1fr) }
  aside { grid-template-columns: repeat(auto-fit, minmax(min(320px, 100%), 1fr)) }
  .header-total { display: inline-flex }
}

@media (max-width: 600px) {
  .app { padding-inline: 8px }
  .panel { padding: 12px 10px }
  .toolbar { margin-left: 0 }
  .toolbar > .primary { flex: 1 }
}
