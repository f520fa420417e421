li { display: flex; align-items: center; gap: 0.45rem; color: #5c6270; }
.met { color: #1d5b33; }
