button {
  position: sticky;
  bottom: 0.5rem;
  z-index: 5;
  display: flex;
  align-items: center;
  gap: 0.6rem;
  padding: 0.5rem 0.85rem;
  border: 1px solid var(--input);
  border-radius: 12px;
  background: var(--popover);
  box-shadow: 0 4px 20px rgb(0 0 0 / 0.2);
  text-align: start;
}

.words { display: grid; flex: 1 }
.words > b { overflow: hidden; text-overflow: ellipsis; white-space: nowrap }

@media (width >= 70rem) {
  button { display: none }
}
