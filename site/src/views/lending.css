.lending {
  display: flex;
  flex-wrap: wrap;
  align-items: center;
  gap: 0.5rem;
  margin-top: 0.8rem;
  outline: none;
}

form {
  display: flex;
  flex-flow: row wrap;
  align-items: end;
  gap: 0.5rem;
  width: 100%;
  max-width: none;
}

form > * { margin: 0; align-self: end }
form p { width: 100% }
