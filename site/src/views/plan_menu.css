.choices { display: grid; margin: -0.5rem }
.choices :global(button) { justify-content: start; gap: 0.6rem }

.question { width: 31rem; overflow-wrap: anywhere }
.question h2 { margin-bottom: 1rem }
