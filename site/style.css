@import "stet/look";

@palette { color: #e0a850; gray: warm }

:root {
  --night: rgb(13 11 10);  /* The canvas is painted with this too, in picture/color.stet. */
  --gold: #e0ae5e;
  --verdigris: #6fe3c8;
  --visitor: #ff8fc7;
  --faint: #a69681;
  --rule: #2e261e;
  --font-heading: "Iowan Old Style", "Palatino Linotype", Palatino, Georgia, serif;
}

body, main { background: var(--night); color: #efe3cf }

main {
  display: grid;
  grid-template:
    "left stage right" minmax(0, 1fr)
    "timeline timeline timeline" auto
    / clamp(17rem, 23vw, 22rem) minmax(0, 1fr) clamp(16rem, 21vw, 22rem);
  height: 100dvh;
  min-height: 34rem;
}

.stage { grid-area: stage; position: relative; overflow: hidden }
.timeline { grid-area: timeline; padding: 0.25rem 1.25rem 1rem }
.left { grid-area: left }
.right { grid-area: right }

.wing {
  display: flex;
  flex-direction: column;
  gap: 1.1rem;
  padding: 1.4rem 1.25rem 0.5rem;
  overflow-y: auto;
  scrollbar-width: thin;
}

section { display: flex; flex-direction: column; gap: 0.5rem }
h1, h2, p { margin: 0 }
h1 { color: var(--gold); font: 400 2rem/1.05 var(--font-heading) }
h1 i { color: var(--faint); font-size: 0.7em; white-space: nowrap }

h2, h2 label {
  color: var(--gold);
  font: 600 0.7rem/1.5 var(--font-sans);
  letter-spacing: 0.14em;
  text-transform: uppercase;
}

.hint { color: var(--faint); font-size: 0.8rem; line-height: 1.4 }

.story p { min-height: 5.7em; font: 1.06rem/1.42 var(--font-heading) }

.about { align-self: start; margin-top: auto; font-size: 0.8rem }
.foundry { margin-top: auto }
.foundry form { display: flex; flex-direction: row; flex-wrap: wrap; gap: 0.4rem }
.foundry input { width: 4.2rem; text-align: center }
.foundry .hint { min-height: 2lh }  /* Or the field would jump as the hint changed. */

/* On a narrow screen the wings come apart, and everything goes in one column under the gong. */
@media (max-width: 60rem) {
  main { display: flex; flex-direction: column; gap: 1.25rem; height: auto; padding: 0.5rem 1rem 2rem }
  .wing { display: contents }
  h1 { order: -4; font-size: 1.6rem; text-align: center }
  .timeline { order: -1; padding: 0 }

  /* The sound's button makes way for the strip and the visitor's hammer. */
  .story { display: contents }
  .story p { order: -2; min-height: 4.3em; margin-top: -0.5rem }
  .story .primary { order: -2; margin-block: -0.75rem }

  /* The gong stays in sight while the controls scroll under it. */
  .stage {
    position: sticky;
    top: 0;
    z-index: 1;
    order: -3;
    height: min(92vw, 48svh);
    margin: -0.75rem -1rem;
  }

  :root { scroll-padding-top: min(92vw, 48svh) }
}

/* On a phone that's held sideways, that column scrolls beside the gong. */
@media (min-width: 640px) and (max-width: 60rem) and (max-height: 450px) {
  :root { --stage-width: min(48vw, 100svh); scroll-padding-top: 0 }
  main { gap: 0.75rem; padding: 0.5rem 1rem 1rem calc(var(--stage-width) + 0.5rem) }
  .stage { position: fixed; left: 0; width: var(--stage-width); height: 100dvh; margin: 0 }
  #gong { height: calc(100% - 2.75rem) }  /* The zoom buttons go under it. */
  h1 { font-size: 1.2rem }
  .story p { min-height: 4lh; margin: 0; font-size: 0.9rem; line-height: 1.25 }
  .story .primary { margin: 0 }

  /* If these wrapped as their words changed, the strip would jump during a drag. */
  .timeline .count, .timeline .verdict { width: 100% }
}
