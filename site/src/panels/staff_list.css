.staff { display: grid; grid-template-columns: minmax(0, 1fr); gap: 0.5rem; outline: none }
h2, p { margin: 0 }

/* If a long name needs the whole line beside its seal, Remove goes below it. */
.member { display: flex; flex-wrap: wrap; gap: 0 0.6rem; align-items: center }
.member button { margin-left: auto }
.member input { flex: auto; width: auto; min-width: 0; max-width: calc(100% - 2.6rem); field-sizing: content }

form {
  display: grid;
  grid-template-columns: minmax(0, 1fr) 4rem auto;
  gap: 0.6rem;
  align-items: end;
  margin-top: 0.4rem;
  padding-top: 0.7rem;
  border-top: 3px double var(--rule);
}

footer { display: flex; gap: 1rem; align-items: center; justify-content: space-between; margin-top: 0.4rem }
.objection { color: var(--red-ink) }
footer button { flex: none }
form button { align-self: end }

@media (width < 30rem) {
  .staff { margin-inline: -0.6rem }
  form { grid-template-columns: 4rem minmax(0, 1fr) }
  form label:first-child { grid-column: 1 / -1 }
  form button { justify-self: end }
}
