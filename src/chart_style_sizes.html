<style>
.sell_out { color: #065f46 }
.sell_out .card { fill: #dcfce7; stroke: #065f46; stroke-width: 2.5 }
.closed { color: #1f2937 }
.closed .card { fill: #dfe3e9; stroke: #374151; stroke-width: 1.5 }
.sell_out .grid, .closed .grid { stroke: #ffffff }
.size { stroke: #b45309; stroke-width: 1.5; stroke-dasharray: 8 3 }
.occupancy { fill: #92400e }
</style>
