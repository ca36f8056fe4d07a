<svg xmlns="http://www.w3.org/2000/svg" viewBox="-16 -16 32 32">
  <circle r="16" fill="#090b1f"/>
  <path d="M0 0V-12M0 0l9.4-7.5M0 0l11.7 2.7M0 0l5.2 10.8M0 0l-5.2 10.8M0 0l-11.7 2.7M0 0l-9.4-7.5" stroke="#ffc85c" stroke-width="2.5" stroke-linecap="round"/>
  <circle r="5" fill="#ffc85c"/>
</svg>
