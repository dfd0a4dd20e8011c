.house { display: block; width: 100%; user-select: none }
.darkness { fill: #0b0c2a; opacity: 0; transition: opacity 0.8s }
.dark-house { --lamps: 0 }
.dark-house .darkness { opacity: 0.55 }
