.welcome { display: grid; grid-template-columns: repeat(auto-fit, minmax(min(20rem, 100%), 1fr)); gap: 2rem 3rem; align-content: center; align-items: center; max-width: 62rem; min-height: 100dvh; margin-inline: auto; padding: 1.5rem }
.pitch { display: grid; gap: .75rem; overflow: hidden; border-radius: calc(2 * var(--radius)); background: #0c4a5e; color: #f4efe3 }
.pitch h1 { margin: 2rem 2rem 0; font-size: 2.1rem; color: inherit }
.pitch p { margin: 0 2rem; font-size: 1.05rem; color: #cfe3e6 }
.stack > p { text-align: center }
svg { display: block; width: 100% }
.ridge { fill: #17677a }
.bank { fill: #e6d3a8 }
.water { fill: none; stroke: #3aa3b8; stroke-width: 24 }
.tent { fill: #c8552b }
.raft { fill: #f6b73c }
