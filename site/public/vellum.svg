<svg xmlns="http://www.w3.org/2000/svg" width="500" height="500"><filter id="f" x="0" y="0" width="1" height="1"><feTurbulence type="fractalNoise" baseFrequency=".012" numOctaves="6" seed="4" stitchTiles="stitch"/><feColorMatrix values="0 0 0 0 .42 0 0 0 0 .22 0 0 0 0 .05 .3 0 0 0 -.11"/></filter><rect width="500" height="500" filter="url(#f)"/></svg>
