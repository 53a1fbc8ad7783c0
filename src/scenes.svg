<style>
.sold { font-size: 52px; font-weight: bold; letter-spacing: 6px; fill: #1c1510 }
.ring { fill: none; stroke: #3a2d1f; stroke-width: 1.6 }
.border { fill: none; stroke: #e3d6b6 }
</style>
<clipPath id="wall"><rect width="400" height="250"/></clipPath>
<g id="corner" class="border">
  <path d="M26 62q0-36 36-36M26 46q14 2 14-8q0-6-5-5q-4 2 0 6q11 3 11-13"/>
</g>
<g id="card">
  <rect width="400" height="300" fill="#261e16"/>
  <rect class="border" x="15" y="15" width="370" height="270" stroke-width="3"/>
  <rect class="border" x="22" y="22" width="356" height="256"/>
  <use href="#corner"/>
  <use href="#corner" transform="matrix(-1 0 0 1 400 0)"/>
  <use href="#corner" transform="matrix(1 0 0 -1 0 300)"/>
  <use href="#corner" transform="matrix(-1 0 0 -1 400 300)"/>
  <path class="border" d="M150 45h38l12-6l12 6h38M188 45l12 6l12-6M150 255h38l12-6l12 6h38M188 255l12 6l12-6"/>
</g>
<g id="auctioneer">
  <path class="ink" d="M40 58h30l-2 27q6 1 11-2q0 6-10 7l1 6l8 9l-7 2q7 2 11-2q-1 9-12 6q0 7-9 8v4q10 4 16 18l19 5l-2 10l-24-4l1 26h-46q-2-42 20-54v-6q-7-8-4-22q-9-1-10-7q5 3 11 2z"/>
  <g transform="translate(90 147) rotate(-32)">
    <circle class="ink" r="6.5"/>
    <path class="ink" d="M-8-2h38v-8h-2v-6h18v6h-2v20h2v6h-18v-6h2v-8h-38z"/>
    <path class="glint" d="M30-10h14M30 10h14"/>
  </g>
  <path class="ink" d="M103 170h28v6h3v8h-12l-4 60h6v14h-112v-14h6l-4-60h-6v-8h95z"/>
  <path class="glint" d="M42 79h26M47 125l12 2l6 20M43 138q6 16 27 14M28 194h80l-3 42h-74zM14 184h108"/>
  <circle class="glint" cx="64" cy="98" r="4"/>
</g>
<radialGradient id="iris">
  <stop offset=".5" stop-color="#14100c" stop-opacity="0"/>
  <stop offset=".66" stop-color="#14100c"/>
</radialGradient>
<g id="door">
  <rect width="400" height="300" fill="#8d7957"/>
  <path class="rail" d="M96 0v300M108 0v300M190 0q-9 80 0 150t-4 150M230 0q12 70 2 140t6 160M272 0q-8 90 3 160t-5 140"/>
  <path fill="#e3d6b6" stroke="#1c1510" stroke-width="2" d="M124 70q0-24 28-32q28 8 28 32v128q0 24-28 32q-28-8-28-32z"/>
  <circle class="ink" cx="152" cy="86" r="21"/>
  <path class="glint" d="M138 84a14 14 0 0 1 12-12"/>
  <path class="ink" d="M146 163a11 11 0 1 1 12 0l5 30h-22z"/>
  <path class="ink" d="M152 149h82v-5h6v5h12v10h-12v5h-6v-5h-38v22h-7v-8h-6v8h-7v-22h-24z"/>
  <path fill="none" stroke="#1c1510" stroke-width="8" d="M252 154q-4-28 17-27q11 1 11 13q18 0 18 14t-18 14q0 12-11 13q-21 1-17-27z"/>
  <rect x="0" y="-56" width="400" height="400" fill="url(#iris)"/>
  <rect y="262" width="400" height="38" fill="#14100c" opacity=".8"/>
</g>
