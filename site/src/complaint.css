.complaint {
  position: absolute;
  inset: auto 0 calc(100% + 0.5rem) auto;
  width: max-content;
  max-width: 90vw;
  padding: 0.5rem 0.75rem;
  border: 1px solid #ff9fbd66;
  border-radius: var(--radius);
  color: #ffd0de;
  background: #2a1424;
}
