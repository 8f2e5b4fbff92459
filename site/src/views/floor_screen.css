.workspace { display: grid; grid-template-columns: minmax(0, 1fr) 23rem; align-items: start; gap: 0.75rem 1rem }
.drawings { display: flex; flex-direction: column; gap: 0.75rem }
aside { position: sticky; top: 0.5rem; display: flex; flex-direction: column; gap: 0.75rem; overflow-y: auto; max-height: calc(100dvh - 1rem) }

@media (width < 62rem) {
  .workspace { display: flex; flex-direction: column; align-items: stretch }
  .drawings { display: contents }
  .last { order: 1 }
  aside { position: static; max-height: none }
}
