.columns { --column-width: 8rem; --gap: 1rem }
output { padding: .625rem .875rem; border-radius: var(--radius); background: var(--pale-sea) }
