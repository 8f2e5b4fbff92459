legend { font-weight: 700 }
fieldset p { margin: 0 0 0.5rem; font-size: 0.85rem }
