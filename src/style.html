<style>
  body { font: 15px/1.45 system-ui, sans-serif; color: #1c2430; max-width: 52rem; margin: 0 auto; padding: 1rem; }
  h1 { font-size: 1.6rem; margin: 1rem 0 .5rem; }
  a { color: #17568f; }
  table { width: 100%; border-collapse: collapse; margin: 1rem 0; }
  th, td { text-align: left; padding: .45rem .6rem; border-bottom: 1px solid #c9d0d8; }
  td, dd { overflow-wrap: anywhere; }
  tr { break-inside: avoid; }
  dl { display: grid; grid-template-columns: max-content 1fr; gap: .15rem 1rem; }
  dt, small { color: #566070; }
  dd { margin: 0; }
  .number { text-align: right; white-space: nowrap; font-variant-numeric: tabular-nums; }
  .total > * { font-size: 1.2rem; font-weight: bold; border-top: 2px solid; border-bottom: 0; }

  .sketch { display: block; width: 17rem; max-width: 40vw; }
  .sketch polygon { fill: #eaf1f7; stroke: #1c2430; stroke-width: 1.5; stroke-linejoin: round; }
  .sketch text { font-size: 10px; fill: #566070; }

  @page { margin: 15mm; }
  @media print {
    body { max-width: none; padding: 0; font-size: 10.5pt; }
    nav, .screen-only { display: none; }
  }
</style>
