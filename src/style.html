<style>
text { font-family: "Liberation Sans", Helvetica, Arial, sans-serif }
.title { font: 38px "Liberation Serif", Georgia, serif; fill: #fbf0dc }
.heading { font-size: 15px; letter-spacing: 2px; fill: #7fb2c4 }
.note { font-size: 16px; fill: #b5d3dc }
.newest { font-size: 16px; font-weight: bold; fill: #ffd27a }
.small { font-size: 13px; fill: #b5d3dc }
.ruler { fill: none; stroke: #b5d3dc; stroke-width: 1.5 }
.backing { fill: #c9a888 }
.seam { fill: none; stroke: #6b4a30; stroke-opacity: .14; stroke-width: 2 }
.lining { fill: #4d4458 }
.wall { fill: #fffaf0 }
.edge { stroke-width: 3 }
.siphuncle { fill: #7a4a3a; fill-opacity: .55 }
.label { fill: #0b2b3d; text-anchor: middle }
.body { fill: #c4705c }
.sheen { fill: #ffd9bd; fill-opacity: .13 }
.tentacle { stroke: #8e4f3a; stroke-width: .4 }
.season { fill-opacity: .24 }
.limit { fill: none; stroke: #ff7d6e; stroke-width: 1.5 }
.load { fill: none; stroke: #ffd27a; stroke-width: 2; stroke-linejoin: round }
.closing { fill: #fff }
</style>
