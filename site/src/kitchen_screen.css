.lanes {
  display: grid;
  grid-template-columns: repeat(auto-fit, minmax(min(17rem, 100%), 1fr));
  gap: 1.5rem;
  align-items: start;
}

.lane { --gap: 0.75rem }
.lane .empty { padding: 1.25rem; border: 1px dashed var(--border); border-radius: var(--radius) }
