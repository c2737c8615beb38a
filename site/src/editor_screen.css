.bench { display: grid; grid-template-columns: minmax(0, 1fr); gap: 1rem; align-items: start }
.bench > form { max-width: none }
figure { display: grid; gap: 1rem; margin: 0 }
footer { align-items: center }
footer [role=status] { margin-inline-end: auto }

@media (min-width: 70rem) {
  .bench { grid-template-columns: minmax(0, 1fr) 24rem }
}
