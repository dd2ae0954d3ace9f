/* There's room for two lines, so that a count which wraps doesn't move the buttons. */
.woven { display: flex; align-items: center; gap: 0.375rem; min-height: 2lh }
.woven p { flex: 1; margin: 0; font-weight: 500 }

/* This lifts the buttons above the link that covers a card, and keeps two taps from zooming. */
.woven button { position: relative; flex: none; touch-action: manipulation }
