<style>
  @page { size: A4 landscape; margin: 10mm; }
  body { font: 14px sans-serif; color: #1f2933; max-width: 1150px; margin: 0 auto; padding: 0 12px; }
  h2 { margin-top: 1.5em; border-bottom: 1px solid #1f2933; break-after: avoid; }
  svg { display: block; max-width: 100%; height: auto; break-inside: avoid; }
  .faces svg { display: inline-block; vertical-align: top; max-width: 48.5%; margin: 0 0 6px; border: 1px solid #c8ccd0; }
  table { border-collapse: collapse; }
  th, td { padding: 2px 10px; border-bottom: 1px solid #c8ccd0; }
  tr { break-inside: avoid; }
  .left { text-align: left; }
  .right { text-align: right; font-variant-numeric: tabular-nums; }
  @media screen and (max-width: 800px) { .faces svg { max-width: 100%; } }
</style>
