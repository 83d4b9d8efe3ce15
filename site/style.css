@import "stet/look";

@palette { color: #3f7550; gray: warm; buttons: ink }

:root {
  --paper: #fbf6ea;
  --rule: #e4dac2;
  --ink: #14111a;
  --berry: #c2255c;
  --radius: 10px;
  --font-heading: "Iowan Old Style", "Palatino Linotype", Palatino, Georgia, "Liberation Serif", serif;
}

html, body, main.light { background: var(--paper) }

/* On a phone the parts are in one column. Elsewhere the wall has a column of its own. */
main {
  display: grid;
  grid-template-columns: minmax(0, 1fr);
  gap: 1rem;
  max-width: 110rem;
  margin: 0 auto;
  padding: 1rem 0.75rem 2rem;
}

@media (width < 56rem) {
  /* The card comes before the order of ripening, to be near the caps that are touched. */
  .stage, .desk { display: contents }
  .ripening, .keeping { order: 1 }
  main :is(.transport, .ripening) { margin: 0 }
  main section.ripening { grid-template-columns: minmax(0, 1fr) }
  .ripening > h2:first-child, .plan { grid-area: 1 / 1; align-self: end }
  .plan { justify-self: end; height: 5.5rem; border: 3px solid #5f9468; border-radius: 4px; background: #cbe2b7 }
  .plan .shadow { fill: #fffdf7; stroke: #cbe2b7; stroke-width: 24 }
  .plan .plot { fill: var(--berry) }

  /* Each reading has a line to itself, with the holds in a column beside them. */
  main .readings li { flex: 1 0 100%; align-items: center; max-width: 100%; min-height: 2.25rem }
  main .readings li + li::before { content: none }
  main .readings button { flex-grow: 1 }
  main .readings select { margin-inline-start: auto; height: 2.25rem }

  /* The zoom buttons and the tag have a strip below the wall, where they hide no lettering. */
  .frame .zoomable { padding-bottom: 3rem }
}

@media (width >= 56rem) {
  main {
    grid-template: "header stage" auto "side stage" 1fr / 20rem minmax(0, 1fr);
    gap: 1rem 2rem;
    padding: 1.25rem 1.75rem;
  }

  main > header { grid-area: header }
  .tag, .plan { display: none }
  .desk { grid-area: side; display: grid; align-content: start; gap: 1rem }
  .stage { grid-area: stage; align-self: start }

  /* The wall is kept short enough to leave room for what's below it. */
  .frame {
    max-width: calc(max(100dvh - 11.5rem, 22rem) / var(--height-ratio) + 3rem);
    margin: 0 auto;
  }

  /* There's no height to spare, so the zoom buttons have their strip beside it. */
  .frame .zoomable { padding-inline-end: 3rem }
  .frame .zoomable-buttons { flex-direction: column }
}

h1 {
  margin: 0;
  font: italic 700 1.95rem/1.1 var(--font-heading);
  letter-spacing: -0.02em;
}

.hint { margin: 0; font-size: 0.82rem; color: var(--muted-foreground) }

.tagline { margin: 0.4rem 0 1.1rem; font: 1.05rem/1.3 var(--font-heading); color: #5d5443 }

.phrase { display: grid; grid-template-columns: minmax(0, 1fr) auto; align-items: baseline; gap: 0.4rem }
.phrase label, #stress { grid-area: 1 / 1 / auto / -1 }
#stress { justify-self: end; pointer-events: none }
.phrase :is(.bare, .limit) { display: block }
.phrase button { font-size: 0.82rem }
.phrase input { height: 2.9rem; font: 1.3rem var(--font-heading) }

#wall { display: block; width: 100%; -webkit-tap-highlight-color: transparent }
#wall .layer { cursor: pointer }
#wall :is(.tracing, .shadow, .moss) { pointer-events: none }

@media (hover: hover) {
  #wall .caps g g:hover .cap { stroke: var(--berry); stroke-width: 2 }
}

.frame { position: relative }

.tag {
  position: absolute;
  top: calc(100% - 2.5rem);
  left: 0;
  max-width: calc(100% - 8rem);
  margin: 0;
  padding: 0.3rem 0.6rem;
  border-radius: var(--radius);
  background: var(--berry);
  color: white;
  font-size: 0.82rem;
  font-weight: 600;
  pointer-events: none;
}

.frame button { border: 1px solid var(--rule); background: var(--paper); opacity: 1 }
.frame button:is(:disabled, [aria-disabled="true"]) { color: #c4b99f; opacity: 1 }

.transport {
  display: flex;
  flex-wrap: wrap;
  align-items: center;
  gap: 0.6rem 1rem;
  margin-top: 0.9rem;
}

.transport button { width: 6.5rem }
.transport input { flex: 1 1 11rem; width: auto }

/* Where there's little room, the time goes under the slider. */
.scrubber { display: flex; flex: 1 1 11rem; flex-wrap: wrap; align-items: center; gap: 0 1rem }

.figures { display: flex; gap: 1rem; margin: 0 }
.figures dt { font-size: 0.75rem; color: var(--muted-foreground) }
.figures dd { margin: 0; font-weight: 600; font-variant-numeric: tabular-nums; white-space: nowrap }

/* The widths are fixed, so that the slider doesn't move under the pointer as the figures change. */
.clock { width: 6.6rem; font-size: 0.875rem; font-variant-numeric: tabular-nums; white-space: nowrap }
.totals div { width: 6.4rem }

/* The card keeps its height, so that touching a cap doesn't move the controls below it. */
.specimen {
  display: grid;
  grid-template: minmax(10.25rem, auto) auto / 6.5rem minmax(0, 1fr);
  gap: 0.4rem 0.8rem;
  padding: 0.7rem 0.7rem 0.4rem;
  border: 1px solid var(--rule);
  border-radius: var(--radius);
  background: #fffdf7;
}

.specimen > svg { contain: size; width: 100%; height: 100%; border-radius: 6px; background: #cbe2b7 }
.specimen h2 { margin: 0 0 0.15rem; font: italic 700 1.1rem/1.15 var(--font-heading) }

/* An underline is named by its word, which may be of any length. */
.specimen h2.of-word { display: -webkit-box; -webkit-box-orient: vertical; -webkit-line-clamp: 2; overflow: hidden; overflow-wrap: anywhere }

.specimen footer { grid-column: 1 / -1; display: flex }
.specimen .end { margin-inline-start: auto }

.invitation { grid-column: 1 / -1; align-self: center; padding: 0 1rem; text-align: center }
.invitation h2 { margin-bottom: 0.4rem; font-size: 1.4rem }

.measures { flex-direction: column; gap: 0; margin: 0.45rem 0 }
.measures div { display: flex; align-items: baseline; justify-content: space-between }

.lettering { display: grid; gap: 0.6rem }

.setting {
  display: grid;
  grid-template-columns: 4.5rem minmax(0, 1fr) 3rem;
  align-items: center;
  gap: 0.5rem;
}

.setting output { text-align: end; font-weight: 600; font-variant-numeric: tabular-nums }
.setting .segmented { justify-self: start; background: #efe6cf }

.pace { margin-top: -0.4rem }
.pace .segmented { grid-column: span 2 }

.ripening { margin: 0.8rem 0 0 }

section.ripening {
  display: grid;
  grid-template-columns: 6.5rem minmax(0, 1fr);
  align-items: center;
  gap: 0.5rem 1rem;
}

.ripening h2 { margin: 0; font: 600 0.875rem/1.2 var(--font-sans) }
.ripening h2 small { display: block; font-size: 0.75rem; font-weight: 400 }

.ripening .patches, .readings {
  display: flex;
  flex-wrap: wrap;
  gap: 0.3rem 0.45rem;
  margin: 0;
  padding: 0;
  list-style: none;
}

.ripening .patches > li {
  max-width: 100%;
  padding: 0.1rem 0.5rem 0.1rem 0.2rem;
  gap: 0;
  border: 0;
  border-radius: 6px;
  background: #b7d69f;
  box-shadow: inset 1px 1px 0 #fff9, inset -1px -2px 0 #0002;
}

.ripening .patches > li:has(.glaze-1) { background: #f5b8bf }
.ripening .patches > li:has(.glaze-2) { background: #f6dd8b }

.beat { display: flex; flex-wrap: wrap; min-width: 0 }
.member { display: flex; align-items: center; min-width: 0; min-height: 2.25rem }
.word { min-width: 1.5rem; padding: 0.45rem 0.25rem; border-radius: 4px; text-align: center; font: 700 1.1rem var(--font-heading); overflow-wrap: anywhere }

.ripening .seam {
  display: flex;
  flex: none;
  align-items: center;
  justify-content: center;
  width: var(--seam);
  height: 2.25rem;
  border-radius: 6px;
  color: #5d5443;
}

.ripening .seam svg { width: 0.9rem; height: 0.9rem }
@media (hover: hover) { .ripening .seam:hover { color: var(--berry) } }

/* The button that would join two beats lies in the gap between their tiles. */
.ripening .patches { --seam: 1.75rem; column-gap: var(--seam); padding-inline-end: var(--seam) }
.ripening .patches > li:not(.lifted) { position: relative }
.ripening .seam.open { position: absolute; inset-inline-start: 100% }

/* While a beat is in the air, a press says where to put it down. */
.patches:has(.lifted) .seam { visibility: hidden }

.readings { align-items: baseline }
.readings li { display: flex; align-items: baseline; gap: 0.45rem; color: var(--muted-foreground) }
.readings li + li::before { content: "→" / "" }

.readings button {
  flex: 0 1 auto;
  min-width: 1.5rem;
  font: italic 1.1rem/1.3 var(--font-heading);
  text-align: start;
  white-space: normal;
  overflow-wrap: anywhere;
}

.readings select {
  flex: none;
  width: auto;
  height: 1.9rem;
  min-height: 0;
  padding-block: 0;
  border-color: var(--rule);
  background-color: transparent;
  color: inherit;
  font-size: 0.82rem;
}

.readings select.held { background-color: #efe6cf; color: var(--ink); font-weight: 600 }
.readings b { color: var(--ink) }

.readings button:is(:hover, [aria-current]) {
  color: var(--ink);
  text-decoration: underline 2px var(--berry);
  text-underline-offset: 0.25em;
}

.ripening u { text-decoration: underline 2px; text-decoration-skip-ink: none; text-underline-offset: 0.2em }

/* A line under a whole reading would hide which of its words is underlined. */
.readings:has(u) button:is(:hover, [aria-current]) {
  border-radius: 2px;
  background: #f9dde0;
  box-shadow: 0 0 0 0.2rem #f9dde0;
  text-decoration: none;
}

.keeping { display: flex; gap: 0.5rem }
.keeping button { flex: 1 1 auto; min-height: 2.5rem; background: #efe6cf }
.keeping button:first-child { background: #3f7550; color: white }
.keeping button:enabled:hover { filter: brightness(0.94) }
