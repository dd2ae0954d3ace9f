.ledger-title { display: grid; overflow-wrap: anywhere }
.ledger-pay, .ledger-left { display: grid; justify-items: end }
@media (max-width: 40rem) {
  .ledger-pay, .ledger-left { justify-items: start }
}
