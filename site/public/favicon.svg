<svg xmlns="http://www.w3.org/2000/svg" viewBox="0 0 32 32" fill="#c2502a">
  <circle cx="5" cy="14" r="3.5"/>
  <circle cx="11.5" cy="7" r="4"/>
  <circle cx="20.5" cy="7" r="4"/>
  <circle cx="27" cy="14" r="3.5"/>
  <path d="M16 14C21 14 27 24 24 28Q22 30 16 28Q10 30 8 28C5 24 11 14 16 14Z"/>
</svg>
