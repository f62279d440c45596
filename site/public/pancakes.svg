<svg xmlns="http://www.w3.org/2000/svg" viewBox="0 0 64 64">
  <ellipse cx="32" cy="51" rx="31" ry="9" fill="#8fb8d8"/>
  <ellipse cx="32" cy="49.5" rx="28" ry="7.5" fill="#eef5fa"/>
  <g fill="#f6cf86" stroke="#cf8a35" stroke-width="1.5">
    <path d="M9 39v5c0 11 46 11 46 0v-5z"/>
    <path d="M8 31v5c0 11 46 11 46 0v-5z"/>
    <path d="M10 23v5c0 11 46 11 46 0v-5z"/>
    <ellipse cx="33" cy="23" rx="23" ry="8" fill="#e5a54b"/>
  </g>
  <path d="M17 22c2-7 30-7 32 0 1 3-3 4-3 7v8c0 4-5 4-5 0v-5c0-4-12-3-13-1v2c0 3-5 3-5 0 0-7-7-6-6-11z" fill="#8f3f10"/>
  <path d="M26 16l8-3 7 3v4l-8 3-7-3z" fill="#f7d548"/>
  <path d="M26 16l8-3 7 3-8 3z" fill="#fff0a0"/>
</svg>
