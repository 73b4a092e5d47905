.front-door {
  display: grid;
  grid-template: "title form" auto "example form" auto / minmax(0, 30rem) 24rem;
  gap: 1.5rem 4rem;
  place-content: center;
  min-height: 100dvh;
  padding: 1.5rem;
}
hgroup { grid-area: title }
h1 { font-size: clamp(2rem, 5vw, 2.9rem) }
hgroup p { font-size: 1.1rem }
.form { grid-area: form; align-self: center }

.example { grid-area: example; display: grid; gap: 10px; padding: 10px; border-radius: var(--radius); background: var(--wall) }
.example > div { display: flex; gap: .9rem; align-items: center; padding: 1.25rem; border-radius: 4px; background: var(--soft) }
.example p { display: grid; margin: 0 }

@media (width < 56rem) {
  .front-door { grid-template: "title" auto "form" auto "example" auto / minmax(0, 24rem) }
}
