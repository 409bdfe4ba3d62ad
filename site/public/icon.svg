<svg xmlns="http://www.w3.org/2000/svg" viewBox="0 0 32 32">
  <g stroke="#33291f" stroke-width="2" transform="rotate(-8 16 16)">
    <rect x="3" y="6" width="26" height="22" rx="7" fill="#ff9478"/>
    <circle cx="18" cy="15" r="6.5" fill="#fffaf0"/>
    <circle cx="19.5" cy="15" r="2" fill="#33291f"/>
  </g>
</svg>
