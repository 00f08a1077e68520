@import "stet/look";

@palette { color: #9a3f22; gray: warm }

:root {
  --font-serif: "Iowan Old Style", Charter, "Palatino Linotype", Georgia, "Liberation Serif", serif;
  --font-heading: var(--font-serif);
  --font-size: 15px;
  --background: light-dark(#faf6ef, #141210);

  /* The book is in the palette's brick red, and whatever is on trial is in blue pencil. */
  --trial: light-dark(#2456a6, #93b8f5);
  --trial-soft: light-dark(#eaf1fc, #1c2638);
}

h1 { font-size: 2.1rem; line-height: 1.15 }
h2 { font-family: var(--font-serif); font-size: 1.35rem }
h2, h3, p, article > * { margin-block: 0 }
main > hgroup { margin-bottom: 1.75rem }
section.stack, aside.stack { gap: 0.7rem }
main { overflow-wrap: anywhere }
.brand { font-family: var(--font-serif); font-size: 1.2rem; min-width: 0 }
.columns { align-items: start }
.wording { font: 1.15rem/1.5 var(--font-serif); white-space: pre-line }
.typed { white-space: pre-line }
.eyebrow {
  font: 600 0.75rem var(--font-sans);
  letter-spacing: 0.06em;
  text-transform: uppercase;
  color: var(--muted-foreground);
}
textarea.wording { white-space: pre-wrap }
nav .badge.warning { color: var(--card); background: var(--warning) }
.badge.on-trial { color: var(--trial); background: var(--trial-soft) }
.steps {
  display: grid;
  gap: 0.6rem;
  margin-block: 0.75rem 0;
  padding-inline-start: 1.3rem;
  color: var(--muted-foreground);
}
.steps ::marker { font-weight: 600; color: var(--primary-text) }

/* In the header, a person's name has the room that's left, so it's cut short before the house's. */
.cut-short { overflow: hidden; text-overflow: ellipsis; white-space: nowrap }
.shell > header > nav { flex-shrink: 0 }
.account { flex: 1 0 3.6rem; min-width: 0; justify-content: end }
.account > button { max-width: min(100%, 20rem) }

/* A main column, with a narrow one beside it where there's room. */
.with-aside { display: grid; gap: 2rem; align-items: start; grid-template-columns: minmax(0, 1fr) }
@media (width >= 56rem) {
  .with-aside { grid-template-columns: minmax(0, 1fr) 20rem }
}

/* The screens for people who aren't in the house. */
.porch {
  display: grid;
  grid-template-columns: repeat(auto-fit, minmax(min(19rem, 100%), 1fr));
  gap: 2rem 4rem;
  align-items: center;
  align-content: center;
  max-width: 56rem;
  min-height: 100dvh;
  margin-inline: auto;
  padding: 1.5rem;
}
.porch h1 { font-size: 1.6rem }
.porch .emblem { width: 3.5rem; height: 3.5rem; color: var(--primary-text) }
.porch .name { font: 600 2.6rem/1.1 var(--font-serif) }

.refusal { padding-block: 20vh }
.signed-out { visibility: hidden }
.sign-in-again { width: 26rem; border: 0; background: none; box-shadow: none }
.sign-in-again[open] { display: grid; gap: 1rem }
.sign-in-again > .row { order: -1 }
.sign-in-again::backdrop { background: var(--background) }
fieldset[name=code] { display: contents }
