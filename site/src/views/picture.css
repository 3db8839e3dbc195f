.picture { fill: none; stroke-width: 27; stroke-linecap: round; stroke-linejoin: round; }
.line { stroke-width: 38; }
.definitions { position: absolute; width: 0; height: 0; }
