<style>
  text { font: 12px "Helvetica Neue", Arial, "Liberation Sans", sans-serif; fill: #22303c }
  path { fill: none; stroke-linejoin: round }
  .paper { fill: #fff }
  .title { font-size: 26px; font-weight: bold }
  .heading { font-size: 16px; font-weight: bold }
  .note { fill: #566573 }
  .axis { font-size: 10px; fill: #566573 }
  .centred { text-anchor: middle }
  .right { text-anchor: end }
  .land { fill: #f7f6f1 }
  .frame { fill: none; stroke: #566573 }
  .grid { stroke: #22303c; stroke-opacity: .1 }
  .rule { stroke: #22303c; stroke-width: 1.5 }
  .area { fill: currentColor; stroke: currentColor; stroke-width: .4 }
  .contour { stroke: #8a5a2b; stroke-width: .7 }
  .border { stroke: #22303c; stroke-width: .6; stroke-linecap: round }
  .step { stroke: #22303c; stroke-width: 1.3; stroke-linecap: round }
  .runway { stroke: #22303c; stroke-width: 4 }
  .detail { fill: none; stroke: #22303c; stroke-opacity: .6; stroke-dasharray: 5 4 }
  .key, .elevation { paint-order: stroke; stroke: #fff; stroke-width: 3; stroke-linejoin: round }
  .key { font-weight: bold }
  .elevation { font-size: 10px; fill: #6e4218 }
  .leader { stroke: #22303c; stroke-width: .8 }
  .clear { color: #1c7a43 } .tall { color: #c62828 } .outside { color: #5d6b78 }
  .dot, .badge { fill: currentColor; stroke: #fff }
  .swing { fill: none; stroke: currentColor; stroke-width: 1.5 }
  .badge { rx: 9px }
  .number { fill: #fff; font-weight: bold }
  .name { font-size: 14px; font-weight: bold }
  .outcome { fill: currentColor; font-weight: bold }
  .hidden { stroke: #566573; stroke-width: .8; stroke-dasharray: 4 3 }
  .earth { fill: #b99b76 }
  .mast { stroke: #22303c; stroke-width: 1.2 }
  .mast.tall { stroke: currentColor; fill: #fff; stroke-width: 1.6 }
  .jib { stroke: #22303c; stroke-width: 1.2 }
  .jib.tall { stroke: currentColor; stroke-width: 1.6 }
  .guide { stroke: #22303c; stroke-width: .8; stroke-dasharray: 1 3 }
  .tint0 { color: #cfd4d9 } .tint1 { color: #e3cdb5 } .tint2 { color: #a9d1ee }
  .tint3 { color: #9fdcd8 } .tint4 { color: #c9c3f0 } .tint5 { color: #f4b9cb }
  .tint6 { color: #e6bdea } .tint7 { color: #f8c291 } .tint8 { color: #f3a99b }
  .tint9 { color: #faf0bd } .tint10 { color: #cde6bb } .tint11 { color: #b4c3e6 }
</style>
