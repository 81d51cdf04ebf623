@import "stet/look";

/* Ice blue on newsprint, with a newspaper's serif for headlines and figures. */
@palette { color: #17618f; gray: warm }

:root { --radius: 6px; --font-heading: "Iowan Old Style", Charter, Georgia, "Noto Serif", serif }

/* The frame */
.brand { font-family: var(--font-heading); font-size: 1.1rem }
.me { display: flex; align-items: center; gap: .5rem; color: inherit; text-decoration: none; line-height: 1.2 }
.me small, .titled small { display: block; color: var(--muted-foreground); font-weight: 400 }

/* Forms and tables */
.short-form { max-width: 28rem }
.pair { display: grid; grid-template-columns: 1fr 1fr; gap: 1rem }
.pasted { min-height: 9rem; max-height: 45vh; font-family: ui-monospace, monospace; white-space: pre }
.picker { display: grid; gap: .375rem }
.titled, h1, h2, .published { overflow-wrap: anywhere }
dialog { text-align: start; white-space: normal }
.titled a { color: inherit; font-weight: 600; text-decoration: none }
.titled a:hover { color: var(--primary-text); text-decoration: underline }

/* The bill. Its figures are the strip's key. */
.unused { --swatch: light-dark(#9bd5ae, #2f6b45) }
.freeable { --swatch: light-dark(#a9d3ee, #24587a) }
.held { --swatch: light-dark(#f2d48a, #74581a) }
.keyed dt::before { content: ""; display: inline-block; width: .7em; height: .7em; margin-inline-end: .4em; border-radius: 2px; background: var(--swatch) }
.strip { display: flex; gap: 2px; border-radius: var(--radius); overflow: hidden; font-size: .8rem; line-height: 2.25rem }
.strip > span { flex-basis: 0; background: var(--swatch); min-width: 0 }
.strip > span > span { display: block; padding-inline: .5rem; overflow: hidden; white-space: nowrap; text-overflow: ellipsis }
.strip > .struck { background: repeating-linear-gradient(135deg, var(--swatch) 0 2px, transparent 2px 7px); text-decoration: line-through }
@media (max-width: 40rem) { .bill { display: flex; flex-wrap: nowrap; overflow-x: auto } .bill > div { flex: 0 0 8.25rem } }

/* The planner */
.planner { display: grid; grid-template-columns: minmax(0, 1fr); gap: 2rem; align-items: start; margin-top: .75rem }
.tickable { display: flex; align-items: center; gap: .75rem }
.tickable > input { flex: none }
.preview h3 { font: 600 .75rem var(--font-sans); letter-spacing: .05em; text-transform: uppercase; color: var(--muted-foreground) }
.preview li { flex-wrap: nowrap }
.list small { white-space: normal }
.budget { padding-top: 1rem; border-top: 1px solid var(--border); align-items: baseline }
.budget > label { flex: none }
.budget > div { flex: 1 1 4rem; min-width: 0 }
.saving p { margin: .125rem 0; color: var(--muted-foreground) }
.running-total { position: sticky; bottom: 4.75rem; z-index: 2; display: flex; justify-content: space-between; padding: .75rem 1rem; border-radius: var(--radius); background: var(--foreground); color: var(--background); text-decoration: none }
.saving strong { font: 700 2.75rem/1.1 var(--font-heading) }
.bar { display: block; height: .5rem; border-radius: 1rem; background: var(--muted); overflow: hidden }
.bar > span { display: block; height: 100%; border-radius: inherit; background: var(--primary) }
.rate { display: inline-flex; align-items: center; gap: .5rem }
.rate > .bar { width: 5rem }
.rate > strong { min-width: 4rem }

@media (min-width: 62rem) {
  .planner { grid-template-columns: minmax(0, 1fr) 22rem }
  .running-total { display: none }
  .preview { position: sticky; top: 4.5rem; max-height: calc(100dvh - 5.5rem); overflow-y: auto }
}

/* Signing in */
.sign-in { width: 100%; max-width: 26rem; margin: 6vh auto 0 }
.sign-in hgroup > svg { width: 2.5rem; height: 2.5rem; color: var(--primary-text) }
.signed-out { visibility: hidden }
.sign-in-again { width: 28rem; border: 0; background: none; box-shadow: none }
.sign-in-again[open] { display: grid; gap: 1rem }
.sign-in-again > .row { order: -1 }
.sign-in-again > .sign-in { margin-top: 0 }
.sign-in-again::backdrop { background: var(--background) }
