button { flex: none }
.shield { position: fixed; z-index: 1 }
