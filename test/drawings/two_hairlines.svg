<svg xmlns="http://www.w3.org/2000/svg" viewBox="-118.56653 -82.33425 541.97858 313.9127">
  <path fill="darkblue" fill-rule="evenodd" d="M391.46858,221.21135 390.23884,291.43334 386.87915,342.8394 382.28972,361.65532 377.7003,342.8394 374.3406,291.43334 373.11087,221.21135 374.3406,150.98936 377.7003,99.58329 382.28972,80.76737 386.87915,99.58329 390.23884,150.98936Z"/>
  <path fill="white" d="M253.22482,237.70322 186.1161,485.4237 -47.92248,422.02148 19.18624,174.30099Z"/>
  <path fill="lightgreen" d="M85.24003,371.84239 830.85738,179.77703 479.6315,253.40988 21.0279,130.2697Z"/>
  <path fill="brown" fill-rule="evenodd" d="M388.49093,348.45872 384.91789,202.83199 400.28466,339.8039 392.34483,305.70829 388.94937,63.8758 392.37382,378.84334 387.37572,407.79799ZM384.96104,83.5601 399.05851,356.25938 389.24031,387.88439Z"/>
  <path fill="purple" d="M462.85223,152.33837 840.10871,152.33837 840.10871,227.5916 462.85223,227.5916Z"/>
  <path fill="lavender" d="M87.09543,-1.98113 104.44756,-3.09533 122.65732,280.49525 105.30519,281.60945Z"/>
  <path fill="white" fill-rule="evenodd" d="M-334.92141,-85.59751 33.76177,47.79749 267.79541,110.92283 -380.89653,160.08089 178.39121,-5.34636 231.22401,-80.76747Z"/>
</svg>
