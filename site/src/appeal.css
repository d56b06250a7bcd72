.appeal { display: grid; grid-template-columns: minmax(0, 1fr); gap: 0.75rem; outline: none; scroll-margin-top: 1rem }
.heading { display: flex; flex-wrap: wrap; gap: 0.25rem 1rem; align-items: center; justify-content: space-between; min-height: 2rem }
label { font-size: 0.8rem }

/* The letter is a poster to pin up, with a striped band along its top. */
article {
  padding: 1.4rem 1rem 0.9rem;
  border-radius: 4px;
  background:
    repeating-linear-gradient(120deg, var(--red) 0 9px, transparent 9px 13px, var(--blue) 13px 22px, transparent 22px 26px) top / 100% 6px no-repeat,
    var(--poster);
  font-size: 0.87rem;
  line-height: 1.4;
}

h3 { margin: 0; font-family: var(--font-heading); font-size: 1.5rem; line-height: 1.15 }
h4 { margin: 0.75rem 0 0 }
article p { margin: 0.6rem 0 0 }
ul { margin: 0.5rem 0 0; padding: 0; list-style: none }
li { margin: 0; padding-block: 0.15rem; border-bottom: 1px dotted var(--faint-line) }
li strong { display: inline-block; min-width: 1.3rem; color: var(--red-text); text-align: end }
.badge { font-size: 0.72rem }
.row button { flex: 1 1 auto }
