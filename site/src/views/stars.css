.stars { line-height: 1; letter-spacing: 0.2em; color: #d9d0b8; }
.earned { color: #c8921a; }
