.welcome {
  display: grid;
  grid-template-columns: repeat(auto-fit, minmax(min(100%, 22rem), 1fr));
  gap: 2.5rem 4rem;
  align-content: center;
  align-items: center;
  max-width: 64rem;
  min-height: 100dvh;
  margin-inline: auto;
  padding: 2rem 1.25rem;
}

h1 { font-size: 2.4rem; line-height: 1.1; color: var(--primary-text) }
.lead { font-size: 1.1rem }
.welcome :global(.sign-in) { max-width: none }
