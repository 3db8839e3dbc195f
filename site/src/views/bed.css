.scenery { position: absolute; inset: 0; width: 100%; height: 100%; stroke-linecap: round; stroke-linejoin: round; }
.pillow, .seam, .crease { stroke: #7d6650; stroke-width: 2; }
.seam, .crease, .stitches, .stripe { fill: none; }
.crease { opacity: 0.4; }
.stitches { stroke-width: 1.6; stroke-dasharray: 6 7; }
.stripe { stroke: #e5b29c; stroke-width: 9; opacity: 0.55; }
.motif { fill: #f0c96d; opacity: 0.6; }
