<svg xmlns="http://www.w3.org/2000/svg" viewBox="-0.08178 -0.223377 0.164784 0.295584">
  <path fill="gray" d="M0.011421,0.07154 0.086874,0.07154 0.086874,0.187753 0.011421,0.187753Z"/>
  <path fill="red" fill-rule="evenodd" d="M0.016843,-0.247754 0.010414,-0.237924 -0.007152,-0.230728 -0.031147,-0.228094 -0.055143,-0.230728 -0.072709,-0.237924 -0.079138,-0.247754 -0.072709,-0.257583 -0.055143,-0.264779 -0.031147,-0.267413 -0.007152,-0.264779 0.010414,-0.257583Z"/>
  <path fill="turquoise" fill-rule="evenodd" d="M0.122103,-0.43533 0.142789,-0.423046 0.126017,-0.472612 0.142498,-0.426906Z"/>
</svg>
