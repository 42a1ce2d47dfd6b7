.rules { padding: 1.5rem; line-height: 1.4 }
.rules h2 { font-size: 1.5rem; outline: none }
p, details { margin: 0.7rem 0; color: inherit }
b { color: var(--lapis) }
