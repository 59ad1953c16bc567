.history { max-width: 44rem }
li { align-items: start }
p { margin: 0 }
.note { margin: 0.3rem 0; padding: 0.5rem 0.75rem; border-radius: var(--radius); background: var(--muted); white-space: pre-wrap; overflow-wrap: anywhere }
