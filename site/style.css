@import "stet/look";

/* The build works out the page's colors from this one. */
@palette { color: #3d6b22; gray: warm }

:root {
  --font-heading: "Iowan Old Style", "Palatino Linotype", Charter, Georgia, serif;
  --font-size: 16px;
  --radius: 0.6rem;
  --missing: light-dark(#8a4b00, #f3bd6b);
  --missing-soft: light-dark(#fff6e5, #33260f);
}

/* The frame */
.brand, .wordmark { color: var(--primary-text); font-family: var(--font-heading); font-size: 1.3rem; font-weight: 700 }
.account { flex-wrap: nowrap; justify-content: space-between }
.account > a { display: flex; align-items: center; gap: 0.6rem; min-width: 0; color: inherit; text-decoration: none }
.account small { display: block; text-transform: capitalize }

/* Content */
small { color: var(--muted-foreground) }
.stats dt + dd { font-size: clamp(1.25rem, 2.4vw, 1.75rem) }
.alert p { max-width: none }
.cards { display: grid; grid-template-columns: repeat(auto-fill, minmax(min(22rem, 100%), 1fr)); gap: 0.9rem; padding: 0; list-style: none }
.beside { display: grid; grid-template-columns: minmax(0, 1fr); gap: 2rem; align-items: start; padding-top: 0.5rem }
@media (min-width: 72rem) { .beside { grid-template-columns: minmax(0, 1fr) 23rem } }
.beside h2:not(:first-child) { margin-top: 1rem }
.prose { white-space: pre-line; overflow-wrap: anywhere }

/* Forms */
.short-form { max-width: 38rem }
.wide-form { max-width: none }
label small { display: block }
.pair { display: grid; grid-template-columns: repeat(2, minmax(0, 1fr)); gap: 1rem; align-items: start }

/* Signing in */
.welcome {
  display: grid;
  grid-template-columns: repeat(auto-fit, minmax(min(20rem, 100%), 1fr));
  align-content: center;
  align-items: center;
  gap: 2rem 4rem;
  max-width: 62rem;
  min-height: 100dvh;
  margin-inline: auto;
  padding: 1.5rem;
}
.welcome h1 { font-size: clamp(1.9rem, 5vw, 2.9rem); line-height: 1.1 }
.wordmark { display: flex; align-items: center; gap: 0.4rem }
.crop-row { display: flex; justify-content: space-between; max-width: 26rem }
.crop-row svg { flex: 0 1 auto; min-width: 0 }
.sign-in { width: 100%; max-width: 24rem; margin-inline: auto }
.signed-out { visibility: hidden }
.sign-in-again { width: 26rem; border: 0; background: none; box-shadow: none }
.sign-in-again[open] { display: grid; gap: 1rem }
.sign-in-again > .row { order: -1 }
.sign-in-again::backdrop { background: var(--background) }
fieldset[name=code] { display: contents }
