.put-back:not(:has(p)) { position: absolute }
