.woven { display: flex; align-items: center; gap: 0.375rem }
.woven p { flex: 1; margin: 0; font-weight: 500 }

/* This lifts the buttons above the link that covers a card. */
.woven button { position: relative; flex: none }
