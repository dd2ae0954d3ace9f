.ledger-title { display: grid; overflow-wrap: anywhere }
