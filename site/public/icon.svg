<svg xmlns="http://www.w3.org/2000/svg" viewBox="0 0 32 32" fill="none">
  <path d="M28 16A12 12 0 1 0 16 28" stroke="#1f6fc0" stroke-width="6"/>
  <path d="M16 26.7A10.7 10.7 0 0 0 26.7 16" stroke="#dd5a28" stroke-width="3.4"/>
</svg>
