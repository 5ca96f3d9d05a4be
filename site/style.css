@import "stet/look";
@palette { color: #f2b02e; gray: warm }

:root {
  --font-heading: "Iowan Old Style", "Palatino Linotype", Palatino, Georgia, serif;
  --radius: 0.75rem;
  --glass: rgb(36 16 24 / 0.84);
  --cream: #fff6e6;
  --gold: #ffcf4d;
}

html, body { margin: 0; height: 100%; overflow: hidden; background: #5e1a14; }
canvas { position: fixed; inset: 0; width: 100%; height: 100%; touch-action: none; cursor: crosshair; }

/* These lie over the field, and let a touch through to it. */
.masthead, .toolbar { position: fixed; inset-inline: 0; color: var(--cream); pointer-events: none; user-select: none; }

.masthead {
  top: 0;
  display: flex;
  flex-wrap: wrap;
  justify-content: space-between;
  gap: 0.3rem 2rem;
  padding: 0.8rem 1.4rem 1.6rem;
  background: linear-gradient(rgb(12 24 56 / 0.25), transparent);
  text-shadow: 0 1px 3px rgb(12 20 48 / 0.7);
}
.masthead.over-ground { padding-bottom: 0.6rem; background: var(--glass); }
.masthead h1 { margin: 0; font-size: 1.75rem; font-weight: 600; line-height: 1.15; }
.masthead p { margin: 0; color: inherit; font-size: 0.9rem; }

.tallies { display: flex; gap: 1.4rem; margin: 0; text-align: center; }
.tallies div { display: flex; flex-direction: column-reverse; justify-content: start; }
.tallies dt { color: inherit; font-size: 0.8rem; white-space: nowrap; }
.tallies dd { min-width: 4ch; margin: 0; font-size: 1.5rem; font-weight: 600; line-height: 1.3; font-variant-numeric: tabular-nums; }

.way-home {
  position: fixed;
  display: grid;
  place-content: center;
  justify-items: center;
  width: 44px;
  height: 44px;
  translate: -50% -50%;
  border: 1px solid var(--cream);
  border-radius: 50%;
  color: var(--cream);
  background: var(--glass);
  font-size: 11px;
  line-height: 1;
  pointer-events: none;
  user-select: none;
}
.way-home svg { width: 22px; height: 22px; }

/* The camera fits the field above this, so the hint and all the buttons have to be inside it. */
.toolbar { bottom: 0; display: grid; align-content: end; justify-items: center; gap: 0.3rem; padding: 0.6rem; }
.caption { display: grid; }
.caption > * { display: grid; grid-area: 1 / 1; }
.hint, .notice { margin: 0; padding: 0.1rem 0.7rem; border-radius: 0.8rem; font-size: 0.85rem; text-align: center; }
.hint { background: rgb(36 16 24 / 0.6); }
.notice { align-content: center; color: #2b1420; background: var(--cream); }
.tools { display: flex; gap: 0.15rem; padding: 0.3rem; border-radius: 1rem; background: var(--glass); pointer-events: auto; }
.tools button { color: var(--cream); }
.tools button[aria-pressed="true"] { color: #2b1420; background: var(--gold); }

/* The card takes the tools' place, so the field stays where it is and all of it can be seen. */
.under-card > :is(.caption, .tools) { visibility: hidden; }
.raid-card {
  position: absolute;
  inset: 0.3rem 0.6rem 0.6rem;
  display: flex;
  flex-wrap: wrap;
  align-content: center;
  align-items: center;
  justify-content: space-between;
  gap: 0.3rem 1rem;
  max-width: 32rem;
  margin-inline: auto;
  padding: 0 1rem;
  border: 2px solid var(--gold);
  border-radius: 1rem;
  background: #241018;
  pointer-events: auto;
}
.raid-card hgroup { display: block; margin: 0; }
.raid-card h2 { margin: 0; color: var(--gold); font-size: 1.25rem; line-height: 1.2; }
.raid-card p { margin: 0; color: inherit; font-size: 0.9rem; line-height: 1.3; }
.raid-card footer { display: flex; gap: 0.5rem; }

.zoom { pointer-events: auto; }

.help { max-width: 36rem; }
.help h2 { outline: none; }
.help h3 { margin-block: 1rem 0; }
.help p { margin-block: 0.6rem; color: inherit; }

.no-gpu { position: fixed; inset: 45% auto auto 50%; translate: -50%; }

@media (max-width: 60rem), (max-height: 32rem) {
  .masthead { padding: 0.5rem 0.9rem 1rem; }
  .masthead h1 { font-size: 1.25rem; }
  .masthead p { display: none; }
  .tallies { gap: 0.8rem; }
  .tallies dd { font-size: 1.05rem; }
}

/* There's so little sky that the tallies reach the pale horizon. */
@media (max-height: 40rem) {
  .masthead { background: linear-gradient(rgb(12 24 56 / 0.4) 65%, transparent); }
}

@media (max-width: 36rem) {
  .tallies { flex: 1 100%; justify-content: space-between; }
  /* This has room for two lines of hint, so that a shorter one doesn't move the picture. */
  .toolbar { min-height: 7.5rem; }
  .raid-card { flex-flow: column; justify-content: center; text-align: center; }
  .tools { gap: 0; }
  .tools button:not(.icon) { flex-direction: column; gap: 0; width: min(3rem, 12.6vw); min-width: 0; height: auto; padding: 0.3rem 0; font-size: 0.75rem; }
}
