<style>
  text { font: 14px "Helvetica Neue", Arial, "Liberation Sans", sans-serif; fill: #e6edf3 }
  .page { fill: #141a22 }
  .screen { fill: #070b10; stroke: #36414f }
  .grid { fill: none; stroke: #1c2530 }
  .title { font-size: 24px; font-weight: bold }
  .heading { font-weight: bold }
  .figure { font-size: 22px }
  .note { font-size: 12px; fill: #97a5b5 }
  .middle { text-anchor: middle }
  .end { text-anchor: end }
  .halo { stroke: #070b10; stroke-width: 4; stroke-linejoin: round; paint-order: stroke }
  .ruler { fill: none; stroke: #ffffff; stroke-width: 1.2 }
  circle.best { fill: #070b10; stroke: #ffc94d; stroke-width: 2.5 }
  text.best { fill: #ffc94d }
  .shape { fill: #ff6b7a; fill-opacity: 0.14; fill-rule: evenodd; stroke: #ff6b7a; stroke-dasharray: 5 3 }
  .intruder { fill: #ff6b7a }
  .lost { fill: #b79cff }
  path.lost { fill-opacity: 0.55 }
  .rising { fill: #4fd1b5 }
  .falling { fill: #4a8be0 }
  .speed { fill: none; stroke: #4fd1b5; stroke-width: 1.6; stroke-linejoin: round; stroke-linecap: round }
</style>
