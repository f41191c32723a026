.time-field input { height: 3rem; padding-inline: 0.5rem; font-size: 1.05rem; font-weight: 700 }
.marks { display: flex; justify-content: space-between; font-size: 0.75rem }
.segmented { display: flex; width: 100% }
.segmented button { flex: 1; padding-inline: 0 }
.pairs button { padding-inline: 0; white-space: nowrap }

@media (max-width: 24rem) {
  button { gap: 0.15rem; font-size: 0.875rem }
}
