.choices { display: grid; margin: -0.5rem }
.choices :global(button) { justify-content: start; gap: 0.6rem }
