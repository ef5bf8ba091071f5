/* The colors that change with the decade are set in scene.css. */
.wall { fill: var(--wall) }
.wallpaper {
  fill: none;
  stroke: var(--motif);
  stroke-width: var(--motif-size);
  stroke-linecap: var(--motif-shape, round);
  stroke-dasharray: .01 43.99;
}
.wallpaper.inner { stroke: var(--wall); stroke-width: 16 }
.panel { fill: var(--panel) }
.rail { stroke: #fff6e2; stroke-width: 7 }
.floor { fill: #8a5a3a }

.night { fill: #23345c }
.moon, .drift { fill: #eef1f7 }
.snow { stroke: white; stroke-width: 3.5; stroke-linecap: round; stroke-dasharray: 0 27 }
.frame { fill: none; stroke: #fff6e2; stroke-width: 6 }
.curtain, .shade { fill: var(--trim) }
.pole, .cord { stroke: #4d3223; stroke-width: 4; stroke-linecap: round }
.cord { stroke-width: 2 }
.glow { fill: #fff3c4; opacity: .3 }
.bulb { fill: #fff6cf }
.kitchen { fill: #f7e3a1 }
.tiles { stroke: #e5c976; stroke-width: 2 }
.pan, .pot { fill: #b5673a; stroke: #8d4a25; stroke-width: 3; stroke-linecap: round }
.stove { fill: #f4f1ea }
.oven { fill: #4a3b36 }
.knobs { stroke: #4a3b36; stroke-width: 7; stroke-linecap: round; stroke-dasharray: 0 16 }

.chair { fill: none; stroke: #6b4229; stroke-width: 7 }
.slats { stroke: #6b4229; stroke-width: 4 }
.shadow { fill: #0003 }
.legs { stroke: #55331f; stroke-width: 14; stroke-linecap: round }
.cloth { fill: #fbf3e1 }
.leaf-0 { fill: #eebfae }
.leaf-1 { fill: #c9dbc0 }
.leaf-2 { fill: #f3dc9b }
.drape { fill: #7a4a1c1c }
.hem { stroke: #ece0ca; stroke-width: 11; stroke-linecap: round; stroke-dasharray: 0 11 }

.plate { fill: white; stroke: #b9c4cf; stroke-width: 1.5 }
.soup { fill: #e08a3c }
.meat { fill: #7d4526 }
.custard { fill: #fbe7a1 }
.sprouts { stroke: #5f9440; stroke-width: 6; stroke-linecap: round }
