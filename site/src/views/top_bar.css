header { display: flex; flex-wrap: wrap; align-items: center; gap: 0.5rem; padding: 0.75rem 0; }

h1 {
  display: flex;
  flex: 1 1 auto;
  align-items: center;
  gap: 0.625rem;
  margin: 0;
  font-size: 1.125rem;
  letter-spacing: -0.01em;
}

.logo {
  display: grid;
  place-items: center;
  width: 2rem;
  height: 2rem;
  border-radius: var(--radius);
  background: var(--primary);
  color: var(--primary-foreground);
}

@media (max-width: 600px) {
  h1 { flex-basis: 100%; }
}
