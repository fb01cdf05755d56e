<style>
  body { max-width: 48rem; margin: 0 auto; padding: 0 1rem; font: 12pt/1.35 system-ui, sans-serif; }
  section { margin: 2.5rem 0; }
  section + section { break-before: page; }
  p { margin: 0.4rem 0; }
  figure { margin: 0 0 0.7rem; break-inside: avoid; }
  figcaption { font-size: 10pt; }
  table { width: 100%; margin: 1rem 0; border-collapse: collapse; font-variant-numeric: tabular-nums; }
  tr { break-inside: avoid; }
  th, td { padding: 0.15rem 0.5rem; border-bottom: 1px solid #ccc; }
  th, .tie td { border-bottom: 2px solid #000; }
  td:first-child { width: 1%; white-space: nowrap; }
  .left { text-align: left; }
  .right { text-align: right; }
  .cloth { display: block; height: 4rem; outline: 1px solid #999; }
  .swatch { width: 2.2rem; height: 1rem; vertical-align: middle; outline: 1px solid #999; }
  .refusals p { margin-bottom: 1rem; padding: 0.5rem; border: 2px solid #b00020; }
  .steps td:nth-child(2), .steps td:last-child { font-weight: bold; }

  /* A box to tick when the step is wound. */
  .steps td:first-child::before {
    content: "";
    display: inline-block;
    width: 0.8rem;
    height: 0.8rem;
    margin-right: 0.7rem;
    border: 1px solid #000;
    vertical-align: middle;
  }

  @media print { section { margin: 0; } }
</style>
