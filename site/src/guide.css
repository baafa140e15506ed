h2 { margin-top: 0; outline: none }
ul { margin-block: 0.25rem; padding-left: 1rem }
ol { display: grid; gap: 0.5rem; margin-block: 0.75rem; padding-left: 1.25rem }
li { margin: 0 }
button { margin-top: 1rem }
