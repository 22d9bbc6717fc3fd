.sitters { outline: none }
.sitters :global(:is(table, thead, tbody, tr, th, td)) { background: none; --row-background: transparent }
.name { font-size: 1.05rem; text-align: start; white-space: normal; overflow-wrap: anywhere }
.name[aria-current] { font-weight: 700 }
.actions { display: flex; flex-wrap: wrap; justify-content: end; gap: 0.3rem }
.props { white-space: normal }
