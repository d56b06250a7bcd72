.trials { display: grid; grid-template-columns: minmax(0, 1fr); gap: 0.6rem; outline: none }

form { display: grid; grid-template-columns: minmax(0, 1fr) minmax(0, 1fr) minmax(0, 1.35fr); gap: 0.6rem 0.4rem }
form button { grid-column: 1 / -1; justify-self: stretch }
label { font-size: 0.8rem }
input, select { width: 100%; min-width: 0 }

ol { margin: 0; padding-inline-start: 1.3rem; font-size: 0.85rem }
li strong { display: block }

.trial-notice { margin: 0; padding: 0.4rem 0.7rem; border-radius: 6px; background: #fbe3ad; color: #3d2b00; font-size: 0.85rem }
.trial-notice button { color: inherit; font-size: inherit }
