<style>
  body { font: 16px/1.4 system-ui, sans-serif; max-width: 60rem; margin: 2rem auto; padding: 0 1rem; }
  figure { position: relative; margin: 1rem 0; outline: 1px solid #999; }
  figure img { display: block; width: 100%; height: auto; }
  figure svg { position: absolute; inset: 0; width: 100%; height: 100%; }
  rect { fill: none; stroke-width: 2px; vector-effect: non-scaling-stroke; }
  rect.box { stroke: #3af; stroke-width: 1px; stroke-dasharray: 4 3; }
  rect.fine { stroke: #1a4; }
  rect.check { stroke: #e21; }
  table { border-collapse: collapse; width: 100%; }
  th, td { border-bottom: 1px solid #ccc; padding: 0.3rem 0.6rem; text-align: left; vertical-align: top; }
  tr.check { background: #fee; }
  @media print { section { break-before: page; } }
</style>
