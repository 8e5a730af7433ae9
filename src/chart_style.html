<style>
svg { font: 12px "Helvetica Neue", Arial, "Liberation Sans", sans-serif; fill: #1f2937; color: #1d4ed8 }
.end { text-anchor: end }
.middle { text-anchor: middle }
.page { fill: #f4f5f7 }
.title { font-size: 28px; font-weight: bold }
.hotel { font-size: 20px; font-weight: bold }
.lead { font-size: 14px; font-weight: normal; fill: #4b5563 }
.card { fill: #ffffff; stroke: #d9dde3 }
.weak { color: #c62828 }
.weak .card { fill: #fff4f2; stroke: #c62828; stroke-width: 1.5 }
.strong { color: #047857 }
.unknown { color: #4b5563 }
.unknown .card { fill: #fafafa; stroke: #9ca3af; stroke-dasharray: 4 3 }
.date { font-size: 14px; font-weight: bold }
.verdict, .likely { font-weight: bold; fill: currentColor }
.note { fill: #4b5563 }
.holiday { font-weight: bold; fill: #7e22ce }
.tick { font-size: 10px; fill: #6b7280 }
.grid { stroke: #e8eaee }
.band { fill: #94a3b8; fill-opacity: 0.28 }
.core { fill: #94a3b8; fill-opacity: 0.45 }
.median { fill: none; stroke: #64748b }
.held { fill: none; stroke: currentColor; stroke-width: 2.2; stroke-linejoin: round }
.ahead { fill: none; stroke: currentColor; stroke-width: 1.5; stroke-dasharray: 3 3 }
.range { stroke: currentColor; stroke-width: 4; stroke-opacity: 0.4 }
.today { fill: currentColor }
.final { fill: #ffffff; stroke: currentColor; stroke-width: 1.8 }
</style>
