.picture { fill: none; stroke-linecap: round; stroke-linejoin: round; }
.definitions { position: absolute; width: 0; height: 0; }
