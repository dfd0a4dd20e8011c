<svg xmlns="http://www.w3.org/2000/svg" viewBox="-54 -54 108 108">
  <path fill="#e8a55c" d="M-50 4C-47 -14 -32 -28 -12 -28C0 -28 6 -31 18 -30C40 -28 50 -12 49 4C48 22 36 29 18 29H-16C-34 28 -52 20 -50 4z"/>
  <path fill="#fff3df" d="M-50 4C-48 -8 -41 -18 -31 -24C-37 -12 -39 -4 -32 6C-26 14 -22 22 -24 28C-38 25 -52 18 -50 4z"/>
  <circle fill="#dd8b8b" cx="-4" cy="-23" r="11"/>
  <circle fill="#241a24" cx="-27" cy="-6" r="6"/>
</svg>
