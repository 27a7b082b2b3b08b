@import "stet/look";

@palette { color: #24477f; gray: warm }

:root {
  --radius: 6px;
  --font-heading: "Iowan Old Style", Charter, Georgia, "Liberation Serif", serif;
  --desk: light-dark(#f4efe4, #181715);
  --approved: light-dark(#24477f, #7fa6e6);
  --waiting: light-dark(#d2b983, #776842);
  --held: light-dark(#b93226, #f07d70);
}

@media screen {
  /* The edge of an airmail envelope runs along the top. */
  body {
    min-height: 100dvh;
    background:
      repeating-linear-gradient(-45deg, #b93226 0 16px, #fffdf8 0 28px, #24477f 0 44px, #fffdf8 0 56px)
      top / 100% 7px no-repeat var(--desk);
  }
}

.desk { max-width: 80rem; margin: auto; padding: 1.4rem clamp(0.8rem, 3vw, 2rem) 4rem }
.desk > main { display: grid; grid-template-columns: minmax(0, 1fr); gap: 1.1rem }

.masthead { display: flex; align-items: center; gap: 0.25rem; margin-bottom: 0.75rem }
.masthead h1 { display: flex; align-items: center; gap: 0.5rem; margin: 0 auto 0 0; font-size: 1.2rem; color: var(--primary-text) }

@media (prefers-reduced-motion: reduce) {
  * { animation: none !important; transition: none !important }
}
