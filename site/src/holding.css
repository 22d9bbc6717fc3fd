.held { display: flex; align-items: center; outline: none }
.held p, .shortage { margin: 0 }
