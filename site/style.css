@import "stet/look";

@palette { color: #24477f; gray: warm }

:root {
  --radius: 6px;
  --font-heading: "Iowan Old Style", Charter, Georgia, "Liberation Serif", serif;
  --desk: light-dark(#f4efe4, #181715);
  --approved: light-dark(#24477f, #7fa6e6);
  --waiting: light-dark(#d2b983, #776842);
  --held: light-dark(#b93226, #f07d70);
}

@media screen {
  /* The edge of an airmail envelope runs along the top. */
  body {
    min-height: 100dvh;
    background:
      repeating-linear-gradient(-45deg, #b93226 0 16px, #fffdf8 0 28px, #24477f 0 44px, #fffdf8 0 56px)
      top / 100% 7px no-repeat var(--desk);
  }
}

.desk { max-width: 80rem; margin: auto; padding: 1.4rem clamp(0.8rem, 3vw, 2rem) 4rem }
.desk > main { display: grid; grid-template-columns: minmax(0, 1fr); gap: 1.1rem }

@media (prefers-reduced-motion: reduce) {
  * { animation: none !important; transition: none !important }
}

h2, h3, p { margin-block: 0 }
h2 { font: 600 1.35rem/1.3 var(--font-heading) }
h2 small {
  margin-inline-start: 0.3rem;
  font: 0.85rem var(--font-sans);
  color: var(--muted-foreground);
}

/* The same colors mark a blank in a passage and what fills it in a letter. */
mark {
  padding: 0.05em 0.12em;
  border-radius: 3px;
  background: #e3ecfa;
  color: #23201b;
  box-decoration-break: clone;
}
mark.turn-fallback { background: #fbe7b2 }
mark:is(.turn-zero, .turn-one, .turn-many) { background: #dcefd9 }
mark.gap {
  padding-inline: 0.4em;
  outline: 1px dashed;
  background: #fdeae7;
  color: #a52a1f;
  font: 0.8em var(--font-sans);
}

/* Each line of a cell reads its own way, as a Hebrew name above an English street needs. */
bdi { unicode-bidi: plaintext }

[role=tablist] { flex-wrap: wrap; gap: 0 clamp(1rem, 2.4vw, 2rem); padding-inline: 2px }
[role=tab] { gap: 0.45rem; font-size: 1rem }
[role=tabpanel] { padding: 0; margin: 0 }

.step { display: grid; grid-template-columns: minmax(0, 1fr); gap: 0.75rem; align-content: start }
.step > header { display: flex; flex-wrap: wrap; align-items: center; gap: 0.5rem }
.step > header > :first-child { margin-inline-end: auto }

dialog.roomy { width: min(58rem, 100% - 1.5rem); max-width: none }
.status-held { color: var(--held) }
.status-waiting { color: var(--muted-foreground) }

/* A leaf has margins of its own. With none on the page, the browser has nowhere to print its address. */
@page a4 { size: A4; margin: 0 }
@page us-letter { size: letter; margin: 0 }

/* The desk shows drafts and gaps, so it's never printed. */
@media print {
  .desk { display: none }
}

@media screen {
  .print-hint { display: none }
}
