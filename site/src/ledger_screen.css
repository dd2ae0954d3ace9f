.ledger-title { display: grid; overflow-wrap: anywhere }
.ledger-pay { display: grid; justify-items: end }
