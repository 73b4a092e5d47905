@import "stet/look";

@palette { color: #4549a8; gray: warm }

:root {
  --font-size: 15px;
  --font-heading: "Iowan Old Style", Charter, Georgia, "Liberation Serif", serif;

  /* The tower at dusk. */
  --wall: light-dark(#343868, #23254a);
  --wall-edge: light-dark(#23254a, #3d4180);
  --window: light-dark(#474c85, #313462);
  --window-ink: #d5d7f2;
  --lamp: #ffd98a;
  --lamp-ink: #46300a;
}

h1 { font-size: 1.9rem }
h2 { font-family: var(--font-heading); font-size: 1.35rem }
form.row > div input { width: 100% }
.queue form { flex-wrap: nowrap; max-width: 9rem }

.welcome { width: 100%; max-width: 30rem; margin-inline: auto }
.knock p { flex: 1 1 20rem }

.sign-in { width: 100%; max-width: 24rem; margin-inline: auto }
.signed-out { visibility: hidden }
.sign-in-again { width: 26rem; border: 0; background: none; box-shadow: none }
.sign-in-again[open] { display: grid; gap: 1rem }
.sign-in-again > .row { order: -1 }
.sign-in-again::backdrop { background: var(--background) }
fieldset[name=code] { display: contents }
