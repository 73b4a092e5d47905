@import "stet/look";

@palette { color: #4549a8; gray: warm }

:root {
  --font-size: 15px;
  --font-heading: "Iowan Old Style", Charter, Georgia, "Liberation Serif", serif;

  /* The tower at dusk. */
  --wall: light-dark(#343868, #23254a);
  --wall-edge: light-dark(#23254a, #3d4180);
  --window: light-dark(#474c85, #313462);
  --window-ink: #d5d7f2;
  --lamp: #ffd98a;
  --lamp-ink: #46300a;
}

h1 { font-size: 1.9rem }
h2 { font-family: var(--font-heading); font-size: 1.35rem }
form.row > div input { width: 100% }

/* People are decided on from these lists, and a name or an address that was cut short could pass for
   another's. */
.list li > div, .list small { white-space: normal; overflow-wrap: anywhere }
.queue li { flex-wrap: wrap }
.queue form, .queue .field-error { flex: 1 1 100%; order: 1 }
.queue input { flex: none; width: 5.5em }

/* A color means the same on every screen: indigo is quiet that you need or get, green is quiet that
   you keep, amber is welcome noise, clay is a neighbor's practice, and magenta is a wish to practice. */
.tone-quiet { --fill: light-dark(#4549a8, #6469d6); --ink: #fff; --soft: light-dark(#ecedfb, #272a52) }
.tone-hush { --fill: light-dark(#a6dbc6, #2c7a62); --ink: light-dark(#0d4433, #eafff7); --soft: light-dark(#e6f5ef, #1a352d) }
.tone-practice { --fill: light-dark(#ffd27a, #e0ac4a); --ink: #46300a; --soft: light-dark(#fff4dc, #3b2f18) }
.tone-their-noise { --fill: light-dark(#f6cfc4, #9a5847); --ink: light-dark(#62200f, #fff1ec); --soft: light-dark(#fdeeea, #3a2420) }
/* It's striped, since not everyone can tell magenta from indigo. */
.tone-wish { --fill: repeating-linear-gradient(135deg, #c9368f 0 5px, #8c1760 5px 8px); --ink: #fff }
.swatch, .fill { display: grid; place-items: center; background: var(--fill); color: var(--ink) }
.swatch { flex: none; width: 1.9rem; height: 1.9rem; border-radius: 50% }
.beside-swatch { display: flex; gap: .65rem; align-items: center }
.fill { flex: 1; min-width: 0 }
.fill svg { width: .85rem; height: .85rem }

.offered { background: color-mix(in srgb, var(--fill) 30%, var(--card)); color: var(--foreground); box-shadow: inset 0 0 0 1px var(--fill) }

/* A form that's built around a WeekPicker. */
.week-form {
  display: grid;
  grid-template: "brushes canvas" auto "finish canvas" 1fr / 21rem minmax(0, 1fr);
  gap: 1.25rem 2rem;
  align-items: start;
  max-width: none;
}
.brushes { grid-area: brushes; display: grid; gap: .5rem }
.canvas { grid-area: canvas }
.finish { grid-area: finish }
@media (width < 56rem) {
  .week-form { display: flex; flex-direction: column; align-items: stretch }
  .brushes { grid-auto-flow: column; grid-auto-columns: 1fr }
  .canvas { padding: .75rem .5rem }
}

.welcome { width: 100%; max-width: 30rem; margin-inline: auto }
.knock p, .notice p, .undo p { flex: 1 1 20rem }
.knock p, hgroup, .welcome h1 { min-width: 0; overflow-wrap: anywhere }
.own-name { max-width: min(14rem, 22vw); overflow: hidden; text-overflow: ellipsis; white-space: nowrap }
.hello { font-family: var(--font-heading); font-size: 1.1rem; font-style: italic; overflow-wrap: anywhere }

.sign-in { width: 100%; max-width: 24rem; margin-inline: auto }
.signed-out { visibility: hidden }
.sign-in-again { width: 26rem; border: 0; background: none; box-shadow: none }
.sign-in-again[open] { display: grid; gap: 1rem }
.sign-in-again > .row { order: -1 }
.sign-in-again::backdrop { background: var(--background) }
fieldset[name=code] { display: contents }
