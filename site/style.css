@import "stet/look";

@palette { color: #3f7a3a; gray: warm }

main { display: grid; grid-template-columns: minmax(0, 1fr) 20rem; height: 100dvh }
canvas { display: block; width: 100%; height: 100dvh }
