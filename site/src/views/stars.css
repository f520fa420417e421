.stars { line-height: 1; letter-spacing: 0.2em; color: #9a8f72; }
.earned { color: #c8921a; }
