.welcome {
  display: grid;
  grid-template-columns: repeat(auto-fit, minmax(min(20rem, 100%), 1fr));
  gap: 2rem 4rem;
  align-items: center;
  align-content: center;
  max-width: 64rem;
  min-height: 100dvh;
  margin-inline: auto;
  padding: 2rem 1.25rem;
}

.wordmark { display: flex; gap: .5rem; align-items: center; color: var(--primary-text); font-weight: 700 }
h1 { display: grid; font-size: clamp(1.9rem, 4vw, 2.7rem); line-height: 1.15 }
h1 span + span { color: var(--primary-text) }
.lead { color: var(--muted-foreground); font-size: 1.15rem }

.steps { display: grid; gap: .75rem; margin: .5rem 0 0; padding: 0; list-style: none; counter-reset: step }
.steps li { display: flex; gap: .75rem; align-items: center; margin: 0; counter-increment: step }

.steps li::before {
  content: counter(step);
  display: grid;
  flex: none;
  place-items: center;
  width: 2rem;
  height: 2rem;
  border-radius: 50%;
  background: var(--bus-yellow);
  color: #2b2200;
  font-weight: 700;
}
