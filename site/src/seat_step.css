.seats { display: grid; grid-template-columns: repeat(auto-fit, minmax(min(24rem, 100%), 1fr)); gap: 1.2rem }
.arrangement { display: flex; flex-direction: column }
.impasse { align-content: center }
.outcome { margin-top: auto; padding-top: 0.8rem }
.verdict, .fitted-to { color: var(--muted-foreground); font-size: 0.92rem }
.notes { display: grid; justify-items: start; gap: 0.5rem }
.notes p { margin: 0 }

@media print {
  .seats { grid-template-columns: 1fr 1fr; gap: 0.8rem }
  .arrangement { break-inside: avoid }
}
