.fleece { fill: #faf4e6 }
.fleece-edge { fill: #cdbd98; stroke: #cdbd98; stroke-width: 6 }
.skin { fill: #f3d3c6 }
.bare { stroke: #cdbd98; stroke-width: 2 }
.curl { fill: none; stroke: #ddd0b0; stroke-width: 2; stroke-linecap: round }
.udder { fill: #ebb5a7 }
.teat { fill: #d48f83 }
.face { fill: #2b2826 }
.blaze { fill: #e9e3d7 }
.eye { fill: #e7b957 }

.leg, .hoof, .horn, .nose { fill: none; stroke-linecap: round; stroke-linejoin: round }
.leg { stroke: #2b2826; stroke-width: 22 }
.hoof { stroke: #6b5d4f; stroke-width: 22; stroke-linecap: butt }
.horn { stroke: #a88b5a; stroke-width: 13 }
.nose { stroke: #2b2826; stroke-width: 2.5 }
