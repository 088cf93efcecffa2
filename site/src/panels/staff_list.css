.staff { display: grid; gap: 0.5rem; outline: none }
h2, p { margin: 0 }

.member { display: flex; gap: 0.6rem; align-items: center }
.member input { flex: 1; min-width: 0 }

form {
  display: grid;
  grid-template-columns: minmax(0, 1fr) 4rem auto;
  gap: 0.6rem;
  align-items: end;
  margin-top: 0.4rem;
  padding-top: 0.7rem;
  border-top: 3px double var(--rule);
}

footer { display: flex; gap: 1rem; align-items: center; justify-content: space-between; margin-top: 0.4rem }
.objection { color: var(--red-ink) }
form button { align-self: end }
