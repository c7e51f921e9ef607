<svg xmlns="http://www.w3.org/2000/svg" width="120" height="120" stroke="#3d6f9e" stroke-opacity="0.4" stroke-linecap="round">
  <path d="M14 6l-3 15M58 20l-4 20M101 3l-3 15M31 56l-4 20M88 52l-3 15M115 84l-4 20M62 92l-3 15M12 99l-3 15"/>
</svg>
