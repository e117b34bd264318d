<style>
text { font: 14px sans-serif; dominant-baseline: central }
.rank { font-weight: bold; text-anchor: middle; stroke: white; stroke-width: 3; paint-order: stroke }
.unchanged { fill: #f4f2ec }
.fallen { fill: #e0584b }
.buried { fill: #f2b134 }
.unknown { fill: #b9c8e6 }
.buildings, .streets { fill: none; stroke-linejoin: round }
.buildings { pointer-events: all }
.streets { stroke-width: 4 }
.collapsed { stroke: #67000d; stroke-width: 2.5 }
.damaged { stroke: #c25a00; stroke-width: 1.5 }
.intact { stroke: #999 }
.unseen { stroke: #2447a8; stroke-dasharray: 6 3 }
.too_narrow { stroke: #b3001b }
.open { stroke: #9ccfb0 }
.join { fill: none; stroke: #7a1fa2; stroke-width: 3; pointer-events: all }
</style>
