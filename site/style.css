@import "stet/look";

@palette { color: #b3262b; gray: warm }

body { background: #3d6b2c }

main { position: fixed; inset: 0; overflow: hidden }

canvas { position: absolute; inset: 0; width: 100%; height: 100%; max-width: none }

/* The shadow follows whatever is painted, so it also falls through runs and holes. */
#cloth { filter: drop-shadow(2px 5px 5px rgb(10 26 4 / 0.6)) }
