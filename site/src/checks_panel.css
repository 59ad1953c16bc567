.checks { display: grid; gap: 0.1rem }
details { margin: 0; padding: 0; border: 0 }
.check { display: flex; align-items: center; gap: 0.5rem; margin: 0; padding: 0; min-height: 1.75rem }
ul { max-height: 9rem; overflow: auto; margin: 0.25rem 0; padding-left: 1.5rem; list-style: none; columns: 8rem; color: var(--muted-foreground); font-size: 0.9em }
.key { flex: none; width: 1rem; height: 1rem; print-color-adjust: exact }
.key-hanging { border-radius: 50%; background: var(--problem) }
.key-too-long { height: 0; border-top: 3px dashed var(--problem) }
.key-lined-up { background: var(--caution); border: 1px solid #4a3200; transform: rotate(45deg) scale(0.75) }
.key-wide-span { height: 0.4rem; background: var(--caution) }
