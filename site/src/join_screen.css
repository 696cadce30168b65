.doorstep { display: grid; gap: 1rem; justify-items: center; margin-bottom: 1.5rem; text-align: center }
.host { width: 11rem }
h1 { margin: 0 }
