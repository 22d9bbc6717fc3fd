.injuries { display: grid; grid-template-columns: repeat(auto-fit, minmax(13rem, 1fr)); gap: 0.6rem 0.8rem }
.injuries legend { font-weight: 600 }
.injuries label { gap: 0.2rem; font-weight: 400 }
.injuries select { width: 100% }
.is-stated { border-color: var(--warning); background-color: var(--warning-soft) }
.ruled-out { margin: 0; font-size: 0.92rem }
