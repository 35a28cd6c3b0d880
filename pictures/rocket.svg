<svg xmlns="http://www.w3.org/2000/svg" viewBox="0 0 90 100">
  <title>A rocket</title>
  <rect width="90" height="100" fill="darkblue"/>
  <polygon fill="yellow" points="16,6 20,14 29,15 23,21 24,30 16,26 8,30 9,21 3,15 12,14"/>
  <polygon fill="purple" points="66,78 74,72 84,76 86,86 79,94 68,92 64,85"/>
  <polygon fill="orange" points="27,66 41,76 36,88 30,87 13,97 16,78 13,73"/>
  <g fill="red">
    <polygon points="36,42 21,44 9,61 27,61"/>
    <polygon points="60,58 64,72 52,89 46,74"/>
    <polygon points="55,17 66,9 79,5 80,19 77,32"/>
  </g>
  <polygon fill="gray" points="55,17 77,32 71,46 60,61 43,78 24,65 33,44 43,29"/>
  <polygon fill="lightblue" points="52,30 60,30 65,37 62,45 54,47 47,43 47,35"/>
</svg>
