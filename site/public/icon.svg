<svg xmlns="http://www.w3.org/2000/svg" viewBox="0 0 32 32">
  <rect x="2" y="21" width="28" height="8" rx="2" fill="#1f6f6b"/>
  <rect x="6" y="12" width="23" height="8" rx="2" fill="#f2b134"/>
  <rect x="4" y="3" width="21" height="8" rx="2" fill="#d9573b"/>
</svg>
