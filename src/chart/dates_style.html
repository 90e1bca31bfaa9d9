<style>
  .promise { fill: #6a2c91 }
  .from-date, .by-date { fill: none; stroke: #8a2fc4; stroke-width: 2px; stroke-linejoin: round }
  .nearest-route { stroke: #12283f; stroke-width: 2px; stroke-dasharray: 6 3 }
  .nearest { fill: none; stroke: #12283f; stroke-width: 2px }
</style>
