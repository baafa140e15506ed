.notice { grid-area: notice; outline: none }

.message { display: flex; align-items: center; gap: 0.5rem; padding: 0.15rem 0.25rem 0.15rem 1rem; background: var(--lamplight) }
p { flex: 1; margin: 0; font-size: 0.85rem; line-height: 1.25; color: var(--ink) }
