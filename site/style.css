@import "stet/look";

/* The blue of a blue line. The build works out the page's other colors from it. */
@palette { color: #1558b0; gray: cool }

.lobby { max-width: 30rem; min-height: 100dvh; align-content: center }
.me { display: flex; align-items: center; gap: .5rem; color: inherit; text-decoration: none }

.signed-out { visibility: hidden }
.sign-in-again { width: 26rem; border: 0; background: none; box-shadow: none }
.sign-in-again[open] { display: grid; gap: 1rem }
.sign-in-again > .row { order: -1 }
.sign-in-again::backdrop { background: var(--background) }
