<style>
  text { font: 12px Helvetica, Arial, sans-serif; fill: #4a5866 }
  .paper { fill: #fffefb }
  .halo, .score { paint-order: stroke; stroke: #fffefb; stroke-width: 3px; stroke-linejoin: round }
  .title { font: bold 26px Georgia, serif; fill: #12283f }
  .name { font-size: 14px; font-weight: bold; fill: #12283f }
  .year { font-weight: bold; fill: #12283f }
  .month, .score { font-size: 10px; text-anchor: middle }
  .score { fill: #12283f }
  .new-year { stroke: #b9c1c8 }
  .cell { stroke: #fffefb }
  .forbidden { fill: url(#hatch) }
  .season { font-size: 11px; font-style: italic; text-anchor: middle; fill: #8c2f2a }
  .summary { font-size: 14px }
  .trouble { font-weight: bold; fill: #b3261e }
  .route, .route-edge { fill: none; stroke: #12283f; stroke-width: 2.5px; stroke-linejoin: round }
  .route-edge { stroke: #fffefb; stroke-width: 5px }
  .departure { fill: #12283f; stroke: #fffefb; stroke-width: 1.5px }
  .terminus { fill: #fffefb; stroke: #12283f; stroke-width: 2px }
  .stay { font-size: 11px }
  .slip { stroke: #e68a00; stroke-width: 6px }
  .slip-area { fill: #ffd25e; fill-opacity: 0.85 }
  .slack { fill: #945600 }
  .tight { fill: #b3261e }
  .last-chance { fill: none; stroke: #12283f; stroke-width: 1.2px; stroke-dasharray: 2 3 }
  .last-departure { fill: #fffefb; stroke: #12283f; stroke-width: 1.2px }
  .blocked { fill: none; stroke: #b3261e; stroke-width: 2px }
  .refused-route { stroke: #b3261e; stroke-opacity: 0.55 }
  .refused { fill: #b3261e; stroke: #fffefb }
  .veil { fill: #fffefb; fill-opacity: 0.55 }
</style>
<defs>
  <pattern id="hatch" width="6" height="6" patternUnits="userSpaceOnUse" patternTransform="rotate(45)">
    <rect width="6" height="6" fill="#f6e0da" fill-opacity="0.85"/>
    <rect width="1.3" height="6" fill="#d98a80"/>
  </pattern>
</defs>
