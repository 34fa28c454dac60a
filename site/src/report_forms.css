.choices { display: grid; grid-template-columns: repeat(auto-fit, minmax(10rem, 1fr)); gap: .5rem }
.shortcuts { --gap: .35rem; margin-top: -.4rem }
