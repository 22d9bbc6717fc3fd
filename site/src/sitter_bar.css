.sitter-bar { gap: 0.4rem; padding-top: 0.7rem }
.sitter-bar p { margin: 0 }
.sitter { min-width: 0; color: var(--primary-text); font: 600 1.25rem var(--font-heading); overflow-wrap: anywhere }
