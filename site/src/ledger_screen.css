.ledger-title { display: grid; overflow-wrap: anywhere }
.ledger-pay, .ledger-left { display: grid; justify-items: end }
