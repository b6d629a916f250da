<style>
  body { font: 15px/1.45 system-ui, sans-serif; color: #1c2430; max-width: 52rem; margin: 0 auto; padding: 1rem; }
  h1 { font-size: 1.6rem; margin: 1rem 0 .5rem; }
  a { color: #17568f; }
  table { width: 100%; border-collapse: collapse; margin: 1rem 0; }
  th, td { text-align: left; padding: .45rem .6rem; border-bottom: 1px solid #c9d0d8; }
  td, dd { overflow-wrap: anywhere; }
  tr { break-inside: avoid; }
  dl { display: grid; grid-template-columns: max-content 1fr; gap: .15rem 1rem; }
  dt, small { color: #566070; }
  dd { margin: 0; }
  .number { text-align: right; white-space: nowrap; font-variant-numeric: tabular-nums; }
  .total > * { font-size: 1.2rem; font-weight: bold; border-top: 2px solid; border-bottom: 0; }
  .saving { text-align: right; margin: -.6rem .6rem 1rem; break-before: avoid; }

  nav { display: flex; flex-wrap: wrap; gap: 1.2rem; align-items: center; padding-bottom: .6rem; border-bottom: 1px solid #c9d0d8; }
  nav .apart { margin-left: auto; }
  label { display: block; margin-bottom: .6rem; }
  input, select, textarea, button { font: inherit; padding: .35rem .6rem; box-sizing: border-box; }
  label > * { display: block; width: 100%; }
  fieldset { display: grid; grid-template-columns: repeat(auto-fit, minmax(16rem, 1fr)); gap: 1rem; margin: 0 0 1rem; border: 1px solid #c9d0d8; }
  .narrow { max-width: 20rem; }
  .row { display: flex; flex-wrap: wrap; gap: .6rem; align-items: end; margin-bottom: .6rem; }
  .row label { margin: 0; }
  .wide { flex: 1 1 14rem; }
  .problem { color: #8f1d14; background: #fdeeec; padding: .5rem .8rem; border-left: 4px solid; }

  .sketch { display: block; width: 17rem; max-width: 40vw; }
  .sketch polygon { fill: #eaf1f7; stroke: #1c2430; stroke-width: 1.5; stroke-linejoin: round; }
  .sketch polyline { stroke: #c4281c; stroke-width: 3; }
  .sketch .walls { fill: none; stroke: #1c2430; stroke-width: 1.5; stroke-linejoin: round; }
  .sketch .gap { fill: #c4281c; stroke-dasharray: 4 3; }
  .sketch text { font-size: 10px; fill: #566070; }

  @page { margin: 15mm; }
  @media print {
    body { max-width: none; padding: 0; font-size: 10.5pt; }
    nav, .screen-only { display: none; }
  }
</style>
