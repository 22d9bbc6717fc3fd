.diary { margin-top: 1rem }
ol { display: grid; grid-template-columns: repeat(auto-fill, minmax(min(21rem, 100%), 1fr)); gap: 0.8rem; margin: 0; padding: 0 }
.entry { display: flex; align-items: center; gap: 0.8rem; margin: 0; padding: 0.8rem }
.sketch { flex: none; width: 6rem }
.words { display: grid; gap: 0.15rem; font-size: 0.9rem }
.words > * { margin: 0 }
.words h3 { font-size: 1.05rem; letter-spacing: 0 }
.words .row { margin-top: 0.3rem }
.hurt .felt { color: var(--destructive) }
.hurt .sketch { filter: grayscale(1); opacity: 0.6 }
.fate { font-weight: 600 }
