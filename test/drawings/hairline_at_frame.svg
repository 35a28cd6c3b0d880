<svg xmlns="http://www.w3.org/2000/svg" viewBox="0.60494 2.18266 1.07635 2.83622">
  <path fill="lightblue" d="M1.76518,4.98994 1.58061,4.93332 1.75766,4.98844 1.55383,4.92528 1.7903,4.99812 1.65254,4.95726Z"/>
  <path fill="darkred" d="M0.55859,1.9802 0.65698,2.16042 0.74745,2.26409 0.82853,2.24701 0.68865,1.84297 0.72578,2.12189ZM0.95413,2.16667 0.65846,2.25324 0.69745,1.99503 0.58746,1.8836Z"/>
  <path fill="darkred" d="M0.83146,4.4342 0.81629,5.64447 0.77484,6.53044 0.71823,6.85473 0.66161,6.53044 0.62017,5.64447 0.605,4.4342 0.62017,3.22394 0.66161,2.33797 0.71823,2.01368 0.77484,2.33797 0.81629,3.22394Z"/>
  <path fill="gray" d="M-0.19052,3.73167 -0.35969,4.24199 -0.34468,4.24697 -0.17551,3.73665Z"/>
  <path fill="pink" fill-rule="evenodd" d="M1.24331,3.4309 1.2433,5.02379 1.24303,3.59654 1.24318,5.12683ZM1.24308,3.28923 1.24343,4.66886 1.24303,5.14539 1.24266,4.5852 1.24326,3.4049 1.24268,3.33131Z"/>
  <path fill="magenta" fill-rule="evenodd" d="M2.53309,4.89441 2.68797,4.98666 2.89704,4.97616 3.10429,4.86572 3.25419,4.68495 3.30657,4.48227 3.24739,4.31199 3.09251,4.21974 2.88344,4.23025 2.67619,4.34068 2.52629,4.52145 2.47391,4.72413Z"/>
  <path fill="peachpuff" fill-rule="evenodd" d="M1.28769,4.60766 1.28726,2.26025 1.80202,6.60582 1.72699,6.2895 1.02144,2.54012 0.5078,5.85766ZM0.80877,2.19867 1.32782,2.94285 1.73843,1.80426 1.52793,3.98306Z"/>
  <path fill="gray" d="M0.93339,2.91268 0.52971,2.33784 -1.22637,-0.17674 -1.24156,-0.10916ZM0.31864,1.89715 1.41713,3.59331 -0.37255,0.93045 -0.11144,1.4316 -0.54649,0.62215 -1.38731,-0.39667Z"/>
  <path fill="tan" fill-rule="evenodd" d="M1.45426,4.54729 1.37865,5.52656 1.17209,6.24343 0.88991,6.50582 0.60773,6.24343 0.40117,5.52656 0.32556,4.54729 0.40117,3.56803 0.60773,2.85116 0.88991,2.58877 1.17209,2.85116 1.37865,3.56803Z"/>
  <path fill="magenta" fill-rule="evenodd" d="M1.23049,5.26217 2.14656,5.26217 2.14656,7.6783 1.23049,7.6783Z"/>
  <path fill="lightgreen" d="M1.65252,4.29817 1.65219,3.58619 1.65176,4.36409 1.65316,3.33662 1.65417,4.3763 1.65378,3.57046 1.65295,3.58465Z"/>
</svg>
