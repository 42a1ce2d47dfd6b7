<svg xmlns="http://www.w3.org/2000/svg" width="800" height="600"><filter id="f" x="0" y="0" width="1" height="1"><feTurbulence type="fractalNoise" baseFrequency=".003 .12" numOctaves="4" seed="9" stitchTiles="stitch"/><feColorMatrix values="0 0 0 0 0 0 0 0 0 0 0 0 0 0 0 .8 0 0 0 -.22"/></filter><rect width="800" height="600" filter="url(#f)"/></svg>
