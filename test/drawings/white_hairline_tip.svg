<svg xmlns="http://www.w3.org/2000/svg" viewBox="-1.144653 -1.047212 3.361693 2.782352">
  <path fill="purple" fill-rule="evenodd" d="M5.723154,0.971821 4.176908,1.652943 6.127572,2.645167Z"/>
  <path fill="red" d="M5.564163,0.919138 5.14356,1.029358 3.994451,1.110045 2.424739,1.139579 0.855028,1.110045 -0.294081,1.029358 -0.714684,0.919138 -0.294081,0.808917 0.855028,0.72823 2.424739,0.698696 3.994451,0.72823 5.14356,0.808917Z"/>
  <path fill="turquoise" fill-rule="evenodd" d="M-2.195823,-1.064233 -1.752761,-2.315889 -1.608809,-2.01059 -2.023885,0.364451 -1.955563,-0.253168 -1.562831,-0.170729ZM-1.733883,-0.40667 -2.276461,0.700227 -1.32706,-2.569108 -2.329247,0.783665 -1.222258,0.017585Z"/>
  <path fill="green" d="M0.827148,5.408559 0.916495,4.151971 -1.295176,2.701073 1.370765,4.838566Z"/>
  <path fill="darkred" d="M-0.238707,-0.559373 -0.252048,-0.560951 -0.277243,-0.576955 -0.30754,-0.603097 -0.334822,-0.632372 -0.351779,-0.656936 -0.353866,-0.670207 -0.340525,-0.668628 -0.315331,-0.652624 -0.285033,-0.626482 -0.257751,-0.597207 -0.240795,-0.572644Z"/>
  <path fill="darkblue" fill-rule="evenodd" d="M-0.155378,1.870267 0.748321,1.931026 0.501832,1.868086 0.021039,1.886814ZM-0.368588,1.826257 -0.070684,2.008604 1.443746,1.921448 1.137437,1.935144 -0.145326,1.845039 0.374234,1.90288Z"/>
  <path fill="yellow" d="M1.512218,0.417152 1.382847,0.907491 1.029398,1.266444 0.546579,1.39783 0.06376,1.266444 -0.289688,0.907491 -0.419059,0.417152 -0.289688,-0.073187 0.06376,-0.43214 0.546579,-0.563526 1.029398,-0.43214 1.382847,-0.073187Z"/>
  <path fill="white" d="M0.826144,0.511255 0.826806,1.609427 0.820986,0.603744 0.788266,1.919574 0.784847,1.12564ZM0.81164,1.231231 0.830409,0.307789 0.811606,0.790444Z"/>
  <path fill="blue" d="M2.29217,3.411024 2.301508,0.108558 2.448862,1.440684 2.289145,-0.252316 2.409781,1.325368 2.36266,0.646894 2.457941,0.612043ZM2.416719,1.393679 2.407951,3.175819 2.376458,1.954152 2.46092,0.864478 2.48899,0.965738 2.412401,0.573018 2.296685,3.819078Z"/>
  <path fill="gray" d="M1.308011,-0.692397 1.532144,-0.692397 1.532144,-0.483207 1.308011,-0.483207Z"/>
</svg>
