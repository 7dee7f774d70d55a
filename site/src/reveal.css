.reveal > [role=status] { text-align: center }
.reveal > [role=status] > * { margin: 0 }
.reveal h2 { font-size: 1.75rem }
.reveal .verdict { font-weight: 700 }
.outcomes > li { flex-wrap: nowrap; padding-block: .4rem }
.said { color: var(--muted-foreground); white-space: nowrap }
