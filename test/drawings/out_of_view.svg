<svg xmlns="http://www.w3.org/2000/svg" viewBox="458 301 501 345">
  <path fill="blue" fill-rule="evenodd" d="M1114,382 1085,514 1124,640 1218,726 1344,749 1467,702 1555,598 1583,465 1545,339 1450,254 1324,231 1201,278Z"/>
</svg>
