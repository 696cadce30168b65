.doorstep { display: grid; gap: 1rem; justify-items: center; text-align: center }
.host { width: 11rem }
