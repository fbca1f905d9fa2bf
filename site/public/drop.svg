<svg xmlns="http://www.w3.org/2000/svg" viewBox="0 0 32 32">
  <circle cx="16" cy="16" r="13" fill="#ffc02e" stroke="#b87207" stroke-width="2"/>
  <circle cx="11" cy="11" r="3" fill="#fff"/>
</svg>
