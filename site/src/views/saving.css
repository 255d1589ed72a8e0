/* It stays in sight, since the change may have been made far down the page. */
.saving {
  position: sticky;
  top: 0.5rem;
  z-index: 10;
  display: flex;
  flex-wrap: wrap;
  align-items: center;
  gap: 0.5rem;
  margin: 0;
}

p { flex: 1 1 20rem }

@media print {
  .saving { display: none }
}
