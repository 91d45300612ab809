.checklist { display: grid; gap: 0.35rem }
.late { display: grid; justify-items: start; gap: 0.5rem; padding: 0.75rem; border-radius: var(--radius); background: var(--warning-soft) }
.late p { margin: 0; color: var(--warning); font-weight: 500 }
.late ul { margin: 0; padding-inline-start: 1.1rem }
