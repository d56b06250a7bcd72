.file-bar { display: grid; grid-template-columns: minmax(0, 1fr); gap: 0.6rem; margin: 1rem var(--gutter) 0; padding-block: 0.6rem }
