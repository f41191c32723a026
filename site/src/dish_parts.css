.dish {
  display: flex;
  flex: 1;
  align-items: center;
  gap: 0.75rem;
  min-width: 0;
  white-space: normal;
  overflow-wrap: anywhere;
}

.dish-name { display: block; font: 700 1.05rem / 1.3 var(--font-heading) }
small { display: block; font-weight: 400 }

.plate {
  display: grid;
  flex: none;
  place-items: center;
  width: 3rem;
  height: 3rem;
  border: 3px double var(--border);
  border-radius: 50%;
  background: var(--background);
  font-size: 1.5rem;
}
