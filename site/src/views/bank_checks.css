.check-table { --row-background: var(--paper); margin: 0; font-size: 0.875rem }
small { display: block; color: var(--muted-foreground); white-space: normal }
