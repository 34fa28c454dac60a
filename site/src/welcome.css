.welcome { display: grid; grid-template-columns: repeat(auto-fit, minmax(min(24rem, 100%), 1fr)); min-height: 100dvh }
.pitch { display: grid; align-content: center; gap: 1rem; padding: clamp(1.5rem, 7vw, 6rem); background: #123c5e; color: #f2f7fb }
.pitch svg { width: min(16rem, 40vw); fill: none; stroke: currentColor; stroke-width: 2; color: #8cc7f5 }
.pitch h1 { font-size: clamp(1.75rem, 3.2vw, 2.75rem) }
.pitch p { max-width: 28rem; margin: 0; font-size: 1.1rem }
.entrance { align-self: center; padding: 1.5rem }
.entrance > p { max-width: none; text-align: center }
