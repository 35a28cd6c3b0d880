<svg xmlns="http://www.w3.org/2000/svg" viewBox="-1.0119248 0.3536372 1.0525706 0.6392287">
  <path fill="white" fill-rule="evenodd" d="M-0.8742889,0.2639314 -0.8703833,0.2697673 -0.8604315,0.2748237 -0.8637205,0.2734939 -0.8614148,0.2736807 -0.878076,0.2612954ZM-0.8807691,0.2570143 -0.8872019,0.2599789 -0.8595819,0.2886544 -0.8699335,0.2724646 -0.8842788,0.2622538 -0.8750932,0.2545027Z"/>
  <path fill="lightgreen" d="M-0.3343223,0.532785 -0.6676316,0.6110259 -0.4112608,0.500982 -0.7020205,0.7356194 0.1495896,0.7676029ZM-0.4642846,1.0060994 -0.0498965,0.991862 -0.154241,0.975727 -0.1560043,0.6270135Z"/>
  <path fill="magenta" d="M1.0235761,1.0068479 1.0217474,0.8716934 1.0277259,0.951135ZM1.0245114,0.9128283 1.038781,0.8723389 1.0390905,0.9096532 1.0320239,0.9271019 1.0245902,1.0105049 1.0402733,0.8019353 1.0422039,0.902253Z"/>
  <path fill="blue" d="M-0.7473408,0.7758071 -0.4105142,0.7758071 -0.4105142,0.9411241 -0.7473408,0.9411241Z"/>
  <path fill="white" fill-rule="evenodd" d="M-0.5411972,0.8761795 -0.0873027,0.7270406 -0.5834264,0.7447985 -0.9139585,1.2531027Z"/>
  <path fill="red" d="M-0.9266023,0.6960784 -0.8664618,0.6963322 -0.7434192,0.6959546 -0.3969866,0.6963049 -0.383152,0.6959055 -1.0446589,0.6959548ZM-1.0423395,0.6960845 -0.5308136,0.6961341 -0.5590247,0.6959397 -0.4521733,0.6964953 -1.0491271,0.6961182 -0.4489548,0.6962388Z"/>
  <path fill="darkgreen" d="M-0.0207249,1.1265371 0.0863578,1.1374494 0.0427018,1.5658458 -0.0643808,1.5549335Z"/>
  <path fill="red" fill-rule="evenodd" d="M-0.3713234,0.6171732 -0.4127571,0.4654674 -0.4128964,0.4655055 -0.3714627,0.6172113Z"/>
  <path fill="darkblue" d="M-0.7218112,0.8025989 -0.2130649,0.9725629 -0.5129557,0.7766348 -0.7137837,0.6839652 -0.5853704,0.9890733ZM-0.2580686,0.7715499 -0.5129222,0.8382251 -0.3200839,1.0189773 -0.6359335,0.7219694Z"/>
  <path fill="turquoise" d="M-0.7283973,0.7391628 -0.7242327,0.1174772 -0.7321983,-0.0944108 -0.7242052,-0.1600521Z"/>
  <path fill="turquoise" fill-rule="evenodd" d="M0.1345482,0.9404559 0.1237142,0.7676596 0.1234432,0.6295643 0.1365269,0.8040099 0.1428351,0.494633 0.1362673,0.6688841ZM0.1241695,0.4797431 0.1240379,0.8265836 0.1365663,0.7674001 0.1291228,0.8228932Z"/>
  <path fill="turquoise" fill-rule="evenodd" d="M-0.5658255,0.8420747 -0.5577068,0.8644797 -0.5716265,0.853173 -0.5234699,0.9398568 -0.5582202,0.8710406 -0.5758053,0.8310047 -0.5280947,0.9404064ZM-0.5766813,0.8225688 -0.5648378,0.8449155 -0.5682033,0.8559431Z"/>
</svg>
