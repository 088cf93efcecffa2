.particulars {
  max-width: 20rem;
  margin-bottom: 0.25rem;
  padding: 0.3rem 0.6rem 0.5rem;
  border-bottom: 3px double var(--rule);
}

h3 { margin: 0; color: var(--red-ink); font-size: 1.25rem }
p { margin: 0; font-size: 0.9rem }
