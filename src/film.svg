<style>
text { font-family: Georgia, "Liberation Serif", "Times New Roman", serif; text-anchor: middle; fill: #f1e6cb }
.ink { fill: #1c1510 }
.glint { fill: none; stroke: #b09c78; stroke-width: 1; stroke-linecap: round }
.pale { fill: #f3e9cf }
.halo { fill: none; stroke: #f3e9cf; stroke-opacity: .25; stroke-width: 6; stroke-linejoin: round }
.rail { fill: none; stroke: #4a3b29; stroke-opacity: .45; stroke-width: 1.5 }
.heading { font-size: 22px; font-style: italic; text-anchor: start; fill: #1c1510 }
.tempo { font-size: 13px; font-style: italic; text-anchor: end; fill: #1c1510 }
.comma { font-size: 72px; fill: #1c1510 }
.struck { fill: #8f7c5e; text-decoration: line-through }
.wear { fill: none; stroke-linecap: round }
.edge { font: 11px monospace; letter-spacing: 2px; text-anchor: start; fill: #c9a55c }
</style>
<pattern id="wallpaper" width="40" height="44" patternUnits="userSpaceOnUse">
  <rect width="40" height="44" fill="#ae9a76"/>
  <path d="M0 0h3v44h-3zM5 0h1v44h-1zM37 0h1v44h-1zM21.5 12q7 9 0 19q-7-10 0-19z" fill="#a38e6a"/>
</pattern>
<pattern id="sprockets" width="52" height="358" patternUnits="userSpaceOnUse">
  <rect x="16" y="9" width="20" height="16" rx="4" fill="#e9e2d0"/>
</pattern>
<radialGradient id="vignette" r=".72">
  <stop offset=".55" stop-color="#14100c" stop-opacity="0"/>
  <stop offset="1" stop-color="#14100c" stop-opacity=".55"/>
</radialGradient>
<clipPath id="gate"><rect width="400" height="300" rx="12"/></clipPath>
<g id="room">
  <rect width="400" height="254" fill="url(#wallpaper)"/>
  <rect y="250" width="400" height="8" fill="#54432f"/>
  <rect y="258" width="400" height="42" fill="#2b2118"/>
</g>
