<svg xmlns="http://www.w3.org/2000/svg" width="176" height="26" viewBox="0 0 176 26">
  <path d="M0 0Q88 14 176 0" fill="none" stroke="#b9ab8d" stroke-width="1.5"/>
  <path d="M10 1.5L34 4.4L20 20Z" fill="#d9604a"/>
  <path d="M54 6L78 7L65 24Z" fill="#e3b341"/>
  <path d="M98 7L122 6L111 24Z" fill="#4a8fc2"/>
  <path d="M142 4.4L166 1.5L156 20Z" fill="#4f9873"/>
</svg>
