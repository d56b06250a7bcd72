.hidden-requests { display: grid; gap: 0.3rem }
.hidden-requests:not(:has(p)) { position: absolute }
