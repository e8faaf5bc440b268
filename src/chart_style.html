<style>
text { font: 12px "DejaVu Sans Mono", Menlo, Consolas, monospace; fill: currentColor }
.title { font-size: 20px; font-weight: bold }
.heading { font-size: 14px; font-weight: bold }
.middle { text-anchor: middle }
.strong { font-weight: bold }
.note { white-space: pre }
.plain { color: #26323f }
.quiet { color: #5d6977 }
.passing { color: #19724a }
.exceeding { color: #c4231b }
.unchained { color: #94600a }
.page { fill: #f1f3f5 }
.paper { fill: #fff }
.card { fill: #fff; stroke: #cfd5dc }
.card.exceeding, .card.unchained { stroke: currentColor; stroke-width: 2 }
.tint { fill: currentColor; fill-opacity: 0.1 }
.solid { fill: currentColor }
.surface { stroke: #c3cad3 }
.limit { stroke: #26323f; stroke-dasharray: 2 2 }
.shaft { stroke: currentColor; stroke-width: 1.5 }
.exceeding .shaft { stroke-width: 3 }
.gap .shaft { stroke-dasharray: 5 5 }
.version rect { fill: #fff; stroke: currentColor; stroke-width: 1.5 }
.version text { font-size: 11px; text-anchor: middle }
.finished rect { fill: currentColor }
.finished text, .reversed { fill: #fff; font-weight: bold }
</style>
