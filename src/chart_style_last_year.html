<style>
.last_year { fill: none; stroke: #c026d3; stroke-width: 1.2; stroke-linejoin: round }
</style>
