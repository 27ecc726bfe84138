<svg xmlns="http://www.w3.org/2000/svg" viewBox="-10 -10 20 20">
  <circle r="10" fill="#0eae52"/>
  <path d="M7.07 -7.07A10 10 0 0 1 -7.07 7.07z" fill="#fa1f3d"/>
  <circle cy="-6" r="1.5" fill="#1d141c"/>
</svg>
