<svg xmlns="http://www.w3.org/2000/svg" viewBox="0 0 100 100">
  <title>A fish</title>
  <rect width="100" height="100" fill="lightblue"/>
  <polygon fill="green" points="80,92 76,78 82,66 80,56 90,66 87,78 92,92"/>
  <polygon fill="tan" points="0,86 18,82 40,88 66,85 84,89 100,84 100,100 0,100"/>
  <g fill="red">
    <polygon points="66,45 78,29 93,22 87,42 93,58 78,55"/>
    <polygon points="32,28 42,12 62,13 57,22 60,34"/>
    <polygon points="36,62 46,78 60,76 55,60"/>
  </g>
  <polygon fill="orange" points="7,46 15,34 30,26 46,26 60,33 72,41 72,49 58,61 44,67 28,66 14,58 18,51"/>
  <polygon fill="yellow" points="36,26 46,26 51,44 48,65.286 44,67 36,66.5 40,45"/>
  <polygon fill="black" points="21,38 24,37 26,40 24,43 21,42"/>
</svg>
