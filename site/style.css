@import "stet/look";

@palette { color: #ff5fb8 }

body { margin: 0; background: #0b0719 }
main { position: relative; height: 100dvh; overflow: hidden; background: #0b0719 }
canvas { display: block; width: 100%; height: 100% }
