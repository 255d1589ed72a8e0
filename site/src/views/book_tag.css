.book-tag {
  display: inline-block;
  padding: 0.2rem 0.55rem;
  border-left: 4px solid #0003;
  border-radius: 2px 6px 6px 2px;
  font: 700 0.88rem var(--font-heading);
  color: var(--cover-text);
  background: var(--cover);
  print-color-adjust: exact;
  overflow-wrap: anywhere;
}
