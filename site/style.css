@import "stet/look";

/* Ice blue on newsprint, with a newspaper's serif for headlines and figures. */
@palette { color: #17618f; gray: warm }

:root { --radius: 6px; --font-heading: "Iowan Old Style", Charter, Georgia, "Noto Serif", serif }

/* The frame */
.brand { font-family: var(--font-heading); font-size: 1.1rem; white-space: nowrap }
.me { display: flex; align-items: center; gap: .5rem; color: inherit; text-decoration: none }
.who { line-height: 1.2 }
.who small, .titled small { display: block; color: var(--muted-foreground); font-weight: 400 }

@media (width < 66rem) { .who { display: none } }
@media (40rem < width < 60rem) { .brand > span { display: none } }

/* Forms */
dialog { text-align: start; white-space: normal }
.short-form { max-width: 28rem }
.pair { display: grid; grid-template-columns: 1fr 1fr; gap: 1rem; align-items: end }
.picker { display: grid; gap: .375rem }
.picker .multi-select .field-error { padding: 0 .375rem .25rem }
.replacing input { width: 100% }
.moving h3 { margin: 0; font-size: 1rem }
.moving ul { max-height: 30vh; overflow-y: auto; overflow-wrap: anywhere }
.moving li { min-height: 0; padding-block: .375rem }
.pasted { min-height: 9rem; max-height: 45vh; font-family: ui-monospace, monospace; white-space: pre }
.unread { display: grid; gap: .5rem; justify-items: start; overflow-wrap: anywhere }
.unread > * { margin: 0 }

/* Lists and tables */
.titled, h1, h2, .published { overflow-wrap: anywhere }
.titled a { color: inherit; font-weight: 600; text-decoration: none }
.titled a:hover { color: var(--primary-text); text-decoration: underline }
.tickable { display: flex; align-items: center; gap: .75rem }
.tickable > input { flex: none }
.list small { white-space: normal }
.history { max-width: 48rem }
.history > li, .people > li { align-items: center; gap: .75rem }
.roles { margin: 0; padding: 0; list-style: none; font-size: .8rem }
.bar { display: block; height: .5rem; border-radius: 1rem; background: var(--muted) }
.bar > span { display: block; height: 100%; border-radius: inherit; background: var(--primary) }

@media (width <= 40rem) { .people > li > div { flex: 1 0 70% } }

/* The bill, whose figures are also the strip's key */
.bill { display: grid; grid-template-columns: repeat(5, auto); gap: 1.5rem }
.unused { --swatch: light-dark(#9bd5ae, #2f6b45) }
.freeable { --swatch: light-dark(#a9d3ee, #24587a) }
.held { --swatch: light-dark(#f2d48a, #74581a) }
.keyed dt::before {
  content: "";
  display: inline-block;
  width: .7em;
  height: .7em;
  margin-inline-end: .4em;
  border-radius: 2px;
  background: var(--swatch);
}
.strip { display: flex; gap: 2px; height: 2.25rem; border-radius: var(--radius); overflow: hidden }
.strip > span { flex-basis: 0; min-width: 0; background: var(--swatch); align-content: center }
.strip > span > span {
  display: block;
  padding-inline: .5rem;
  overflow: hidden;
  font-size: .8rem;
  white-space: nowrap;
  text-overflow: ellipsis;
}
.strip > .struck {
  background: repeating-linear-gradient(135deg, var(--swatch) 0 1px, transparent 1px 6px);
  box-shadow: inset 0 0 0 1px var(--swatch);
  text-decoration: line-through;
}

@media (width <= 44rem) {
  .bill { grid-template-columns: 1fr; gap: 0 }
  .bill > div { display: flex; flex-direction: row; justify-content: space-between; padding-block: .3rem }
  .bill dd { margin: 0; font-size: 1.1rem }
  .bill dd + dd, .strip > span > span { display: none }
  .strip { height: 1.25rem }
}

/* The planner */
.planner { display: grid; grid-template-columns: minmax(0, 1fr); gap: 2rem; align-items: start }
.budget { max-width: 20.5rem; justify-content: end; align-items: baseline }
.budget > label { flex: none }
.budget > div { flex: 0 0 6rem; min-width: 0 }
.budget input { width: 6rem }
.rate { display: inline-flex; align-items: center; gap: .5rem }
.rate > .bar { width: 5rem }
.rate > strong { min-width: 4rem }
.preview h3 {
  color: var(--muted-foreground);
  font: 600 .75rem var(--font-sans);
  letter-spacing: .05em;
  text-transform: uppercase;
}
.preview li { flex-wrap: nowrap; min-height: 0; padding-block: .375rem }
.saving p { margin: .125rem 0; color: var(--muted-foreground) }
.saving strong { font: 700 2.75rem/1.1 var(--font-heading) }
.running-total {
  position: sticky;
  bottom: 4.25rem;
  z-index: 2;
  display: flex;
  justify-content: space-between;
  padding: .75rem 1rem;
  border-radius: var(--radius);
  background: var(--foreground);
  color: var(--background);
  text-decoration: none;
}

@media (width >= 62rem) {
  .planner { grid-template-columns: minmax(0, 1fr) 22rem; padding-top: .5rem }
  .running-total { display: none }
  .preview { position: sticky; top: 4.5rem; max-height: calc(100dvh - 5.5rem); overflow-y: auto }
}

/* Plans */
.plans { display: grid; grid-template-columns: repeat(auto-fill, minmax(min(20rem, 100%), 1fr)); gap: 1rem }
.plans :is(h2, p) { margin: 0 }
.plans strong { display: block; font: 700 1.6rem var(--font-heading) }
.ready { max-width: 32rem; overflow-wrap: anywhere }

/* Signing in */
.sign-in { width: 100%; max-width: 26rem; margin: 6vh auto 0 }
.sign-in hgroup > svg { width: 2.5rem; height: 2.5rem; color: var(--primary-text) }
.signed-out { visibility: hidden }
.sign-in-again { width: 28rem; border: 0; background: none; box-shadow: none }
.sign-in-again[open] { display: grid; gap: 1rem }
.sign-in-again > .row { order: -1 }
.sign-in-again > .sign-in { margin-top: 0 }
.sign-in-again::backdrop { background: var(--background) }
