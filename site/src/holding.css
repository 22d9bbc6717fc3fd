.held { display: flex; align-items: center; outline: none }
.held p { margin: 0 }
