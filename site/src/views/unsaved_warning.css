.holder {
  display: contents;
}

.unsaved {
  inset: auto 1rem 1rem;
  display: flex;
  align-items: center;
  gap: 14px;
  margin: 0 auto;
  padding: 11px 15px;
  border: 1px solid transparent;
  border-radius: 10px;
  background: var(--foreground);
  box-shadow: 0 4px 16px rgb(0 0 0 / 0.4);
  color: var(--background);
}

button {
  flex: none;
  color: inherit;
  text-decoration: underline;
}
