<defs>
  <linearGradient id="wood" x1="0" y1="0" x2="0" y2="1">
    <stop offset="0" stop-color="#fbeac0"/>
    <stop offset="0.62" stop-color="#ebcb8e"/>
    <stop offset="0.72" stop-color="#cfa562"/>
    <stop offset="1" stop-color="#b58847"/>
  </linearGradient>
  <linearGradient id="wax" x1="0" y1="0" x2="1" y2="0">
    <stop offset="0" stop-color="#a8652a" stop-opacity="0"/>
    <stop offset="1" stop-color="#a8652a" stop-opacity="0.5"/>
  </linearGradient>
  <radialGradient id="tip" cx="0.6" cy="0.34" r="0.75">
    <stop offset="0" stop-color="#f5735a"/>
    <stop offset="0.5" stop-color="#d62f22"/>
    <stop offset="1" stop-color="#861410"/>
  </radialGradient>
  <radialGradient id="baize" cx="0.5" cy="0.4" r="0.8">
    <stop offset="0" stop-color="#2c6a63"/>
    <stop offset="1" stop-color="#17423f"/>
  </radialGradient>
  <path id="outline" d="M-50 -4H32C35 -7 41 -7.6 45 -6C51.7 -3.4 51.7 3.4 45 6C41 7.6 35 7 32 4H-50Z"/>
  <g id="shadow" fill="#03110f" stroke="#03110f" stroke-linejoin="round">
    <use href="#outline" fill-opacity="0.2" stroke-opacity="0.1" stroke-width="5"/>
    <use href="#outline" fill-opacity="0.2" stroke-opacity="0.14" stroke-width="2"/>
  </g>
  <g id="match">
    <rect x="-50" y="-4" width="86" height="8" rx="0.8" fill="url(#wood)"/>
    <path d="M-48 -2.2Q-30 -2.9 -8 -2M-38 0.1Q-10 -0.9 22 -0.1M2 -2.5L28 -2.1M-45 2.6L-14 2.3" fill="none" stroke="#9a6c30" stroke-opacity="0.38" stroke-width="0.45"/>
    <rect x="-50" y="-4" width="1.3" height="8" fill="#9a6c30" fill-opacity="0.55"/>
    <rect x="16" y="-4" width="18" height="8" fill="url(#wax)"/>
    <path d="M32 -4.3C35 -7 41 -7.6 45 -6C51.7 -3.4 51.7 3.4 45 6C41 7.6 35 7 32 4.3Q30.4 0 32 -4.3Z" fill="url(#tip)"/>
    <path d="M36 1h0.1M39 3.6h0.1M44 2.2h0.1M35 -2.6h0.1M47 0h0.1M41 0.4h0.1" stroke="#6e0f0b" stroke-opacity="0.45" stroke-width="0.8" stroke-linecap="round"/>
    <ellipse cx="42" cy="-3.2" rx="3.2" ry="1.2" fill="#fff" fill-opacity="0.4"/>
  </g>
  <path id="stroke" d="M-40 0H40" stroke="#3a2d22" stroke-width="13" stroke-linecap="round"/>
  <use id="gap" href="#outline" fill="#fff" fill-opacity="0.14" stroke-width="2.6" stroke-dasharray="6 4"/>
  <g id="halo" fill="none" stroke-linejoin="round">
    <use href="#outline" stroke-opacity="0.25" stroke-width="14"/>
    <use href="#outline" stroke-width="6"/>
  </g>
</defs>
