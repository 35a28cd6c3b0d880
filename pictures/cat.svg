<svg xmlns="http://www.w3.org/2000/svg" viewBox="0 0 100 100">
  <title>A cat</title>
  <rect width="100" height="100" fill="lavender"/>
  <path fill="green" d="M0 84 30 80 64 83 100 79V100H0Z"/>
  <circle fill="red" cx="14" cy="82" r="10"/>
  <g fill="orange">
    <path d="M66 92 82 88 92 74 93 56 86 46 79 51 84 60 82 72 76 79 66 81Z"/>
    <path d="M35 46H60L70 62 73 80 69 93H29L26 78 28 60Z"/>
    <path d="M24 4 40 15H54L70 4 72 24 75 35 68 47 54 53H40L26 47 19 35 22 24Z"/>
  </g>
  <path fill="peachpuff" d="M41 57H55L60 72 56 93H40L36 72Z"/>
  <path fill="pink" d="M40 38H54L52 44 47 48 42 44Z"/>
  <g fill="yellow">
    <polygon points="27,27 36,24 43,33 33,36"/>
    <polygon points="27,27 36,24 43,33 33,36" transform="matrix(-1 0 0 1 94 0)"/>
  </g>
</svg>
