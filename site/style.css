@import "stet/look";

@palette { color: #2f6b4f; gray: warm }

:root {
  --radius: 12px;
  --font-size: 16px;
  --font-heading: "Iowan Old Style", "Palatino Linotype", Palatino, Georgia, "Liberation Serif", serif;

  --gutter: 1.5rem;

  --lawn: light-dark(#f7f1e3, #1b1a17);
  --paper: light-dark(#fffdf8, #282622);
  --band: light-dark(#f4eedd, #302d28);
  --leaf: light-dark(#9dbfa0, #55745c);
  --twig: light-dark(#b9ab8d, #77705f);

  /* In "What is Rosa to Ben?", Rosa is the subject, and Ben is the other. */
  --subject: light-dark(#c2412d, #f59682);
  --other: light-dark(#1f6699, #83bdea);
  --on-tone: light-dark(#fff, #1b1a17);
  --shared: light-dark(#d49a12, #e3b341);
  --shared-soft: light-dark(#fdf0c6, #4a3c16);
}

html, body { background: var(--lawn) }

.masthead {
  display: flex;
  flex-wrap: wrap;
  align-items: center;
  gap: .5rem 2rem;
  padding: 2rem var(--gutter) .75rem;
  background: url(/bunting.svg) repeat-x top left;
}

.masthead h1 { margin: 0; font-size: 1.6rem; letter-spacing: -.01em }
.masthead h1 em { font-weight: 400; color: var(--primary-text) }

.masthead .chooser { margin: 0 0 0 auto; font-size: .9rem }

/* Most screens have a panel of words beside a stage for a picture. */
.screen {
  display: grid;
  grid-template-columns: 25rem minmax(0, 1fr);
  align-items: start;
  gap: 1rem;
  padding: 0 var(--gutter) 1.5rem;
}

.panel, .stage {
  border: 1px solid var(--border);
  border-radius: 18px;
  background: var(--paper);
}

.panel { display: grid; grid-template-columns: minmax(0, 1fr); gap: 1rem; padding: 1.25rem }
.panel, .stage { overflow-wrap: anywhere }
.panel :is(h2, h3, p) { margin: 0 }
h2 { font: 700 1.45rem / 1.2 var(--font-heading) }

.stage {
  position: sticky;
  top: 1rem;
  display: grid;
  grid-template: auto minmax(0, 1fr) / minmax(0, 1fr);
  height: max(26rem, 100dvh - 7rem);
  overflow: hidden;
}

.stage > header {
  display: flex;
  flex-wrap: wrap;
  align-items: center;
  justify-content: space-between;
  gap: .5rem 1rem;
  padding: .9rem 1.25rem .25rem;
}

.stage > header p { margin: 0; font-size: .875rem; color: var(--muted-foreground) }

.stage > .empty { place-self: center }

.subject { color: var(--subject) }
.other { color: var(--other) }

/* A row of choices, of which one is pressed. */
.chips { display: flex; flex-wrap: wrap; gap: .375rem }
.chips button { border-radius: 2rem; padding-inline: .8rem }
.chips button[aria-pressed="true"] { background: var(--primary); border-color: var(--primary); color: var(--primary-foreground) }

/* The lines of both charts. */
.band { fill: var(--band) }
.branch { fill: none; stroke: var(--twig); stroke-width: 2.5; stroke-linecap: round }
.branch.adoptive { stroke-dasharray: 1 7; stroke-width: 3.5 }
.branch.couple { stroke-width: 5 }
.branch.lit { stroke: var(--subject); stroke-width: 5.5 }
.branch.lit.others { stroke: var(--other) }

@media screen and (max-width: 56rem) {
  :root { --gutter: .75rem }
  .screen { grid-template-columns: minmax(0, 1fr) }
  .stage { position: static; height: auto }
  .stage .tree { height: 30rem }
  .drill .stage .tree { height: 21rem }
  .stage > header { padding-inline: .75rem }
  .stage > header .ghost { padding-inline: .4rem }
  .stage > .empty { margin-block: 3rem }
  .masthead .chooser { margin: 0 }
}

@media print {
  .masthead { display: none }
  html, body { background: none }
}
