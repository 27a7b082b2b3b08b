.printing {
  display: grid;
  grid-template-columns: minmax(0, 1fr);
  gap: 1.25rem 2.5rem;
  align-items: start;
}
.aside { display: grid; justify-items: start; gap: 0.2rem }
.overlong ul { margin: 0.4rem 0 0; padding: 0; list-style: none }
.overlong button { white-space: normal; overflow-wrap: anywhere; text-align: start }

.leaf {
  box-sizing: border-box;
  padding: 25mm;
  background: #fff;
  color: #000;
  font-family: var(--font-heading);
  line-height: 1.45;
  box-decoration-break: clone;
}
.leaf p { white-space: pre-wrap; overflow-wrap: anywhere }
.leaf p + p { margin-top: 1em }
.on-a4 { width: 210mm; page: a4 }
.on-us_letter { width: 8.5in; page: us-letter }

@media screen {
  .on-a4 { min-height: 297mm }
  .on-us_letter { min-height: 11in }
  .print-run { position: fixed; top: 0; right: 100%; visibility: hidden }
}

@media print {
  .leaf + .leaf { break-before: page }
}

.pile { display: grid; justify-items: center; gap: 0.5rem }
.pile .leaf {
  zoom: 0.38;
  box-shadow: 0 0 3px #0006, 8px 8px #fbf9f4, 8px 8px 3px #0006, 16px 16px #fbf9f4, 18px 20px 14px #0004;
}

@media (width >= 56rem) {
  .printing { grid-template-columns: 17rem minmax(0, 1fr) }
  .pile .leaf { zoom: 0.62 }
}
