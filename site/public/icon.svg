<svg xmlns="http://www.w3.org/2000/svg" viewBox="0 0 32 32">
  <rect x="1" y="23" width="30" height="5" rx="2.5" fill="#d9982f"/>
  <rect x="5" y="10" width="22" height="13" rx="6" fill="#465a9e"/>
</svg>
