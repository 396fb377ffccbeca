<svg xmlns="http://www.w3.org/2000/svg" viewBox="0 0 32 32">
  <radialGradient id="lamp">
    <stop stop-color="#ffcdbe"/>
    <stop offset="0.3" stop-color="#ff3e38"/>
    <stop offset="1" stop-color="#ff3e38" stop-opacity="0"/>
  </radialGradient>
  <rect width="32" height="32" rx="7" fill="#040a18"/>
  <circle cx="16" cy="16" r="15" fill="url(#lamp)"/>
</svg>
