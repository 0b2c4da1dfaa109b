.welcome {
  display: grid;
  grid-template-columns: repeat(auto-fit, minmax(min(22rem, 100%), 1fr));
  align-content: center;
  align-items: center;
  gap: 2rem 4rem;
  max-width: 64rem;
  min-height: 100dvh;
  margin-inline: auto;
  padding: 1.5rem;
}

.shelf {
  --drawing-size: min(6.4rem, 19vw);
  display: flex;
  justify-content: center;
  margin-bottom: 0.5rem;
  border-bottom: 0.45rem solid #b08d68;
  border-radius: 0.2rem;
}

.shelf :global(svg) { margin: 0 -0.35rem -0.25rem }
h1 { font-size: clamp(1.9rem, 5vw, 2.7rem); line-height: 1.1 }
.lead { font-size: 1.2rem; color: var(--muted-foreground) }
.promises { display: grid; gap: 0.6rem; padding: 0; list-style: none }
.promises li { display: flex; align-items: center; gap: 0.7rem }
.promises :global(svg) { flex: none; color: var(--primary-text) }
.alert { max-width: 24rem; margin-inline: auto }
