<style>
.last_year { fill: none; stroke: #c026d3; stroke-width: 1.2; stroke-linejoin: round }
</style>
<path class="last_year" d="M0 -4h30"/>
<text x="42">Last year’s night (point at a night for its date)</text>
