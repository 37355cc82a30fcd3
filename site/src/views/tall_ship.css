.spars { fill: none; stroke: #c9b48a; stroke-width: 1 }
.sails { fill: #f4ecd4 }
.hull { fill: #c9a15c }
