# Notes

## Open questions
None.

## Rules that must always hold
1. No weaver can take a commission that pays less than the daily minimum after materials, at the rates in force when they take it.
2. Only one weaver ever takes a commission, in their own name, and never one that they ordered.
3. A weaver is never bound to terms that they didn't see, or to feature names and drawings other than those that the buyer last saved.
4. Once it's taken, a commission's price, features, materials and days never change, whatever happens to the rates.
5. A buyer whose open offer falls short sees the lowest price that would do, and every single feature whose removal would be enough, whatever its date.
6. Daily pay is never shown as more than it is. So a commission's is never more than its earnings over the days recorded, apart from the figure labeled as agreed.
7. Each press that adds a day or takes one off counts exactly once, or the weaver is told that it didn't.
8. A commission that has been finished, withdrawn or canceled stays as it is, apart from its cash book. The price list changes nothing that's shown of it, and none is ever erased.
9. A commission's dates are when it was posted, taken and closed. It has a reason for canceling just if it was canceled.
10. Every balance is exactly what's due, less the money recorded and not voided. No entry is ever edited or erased.
11. No payment takes a weaver past what's due, and more than the agreed price is never due from a buyer.
12. No entry or voiding takes a buyer's or a weaver's total below zero. A total is what they've paid or been paid, less what has gone back.
13. A payment in one go saves all of the shares that its dialog showed, or none. Each is an ordinary "Paid to the weaver" entry with the reference, and they add up to exactly the amount entered.
14. An unaccepted invitation ends for good if whoever last sent it is then disabled, or their role is lowered at all. README.md has the exception for those that an earlier release sent.
15. Nobody sees or does more than this table gives them.

| Who | Sees | May |
|-|-|-|
| A visitor | The sign-in page | Join with an email address, as a buyer |
| Anyone signed in | The price list, and their own orders, with the buyer's side of each cash book | Post an offer, and change or withdraw their own until it's taken |
| A weaver | Also every open offer | Also take an offer |
| Whoever took a commission, even if they're no longer a weaver | Also that commission, with the weaver's side | Also record its days, and finish it |
| A coordinator | Every commission, with both sides, and everyone's email address | Also set the rates and features, cancel a commission that hasn't closed, and invite, appoint or disable buyers and weavers. Record and void entries, but never on a commission that they ordered or took |
| An admin | What a coordinator sees | Also appoint or disable coordinators and admins |

## Other rules

### The price list
- Amounts are whole rupees, and weaving time is whole days. Exactly the minimum is enough.
- Every sari starts from the plain one, whose materials and days the cooperative sets. It has up to 20 features, each at most once. Colors cost nothing.
- While any open offer has a feature, even a short offer or one past its date, an edit to its name or drawing is refused whole. Its materials, days and description can still change, and an unsaved design follows any edit.
- A retired feature can't be added to an offer, and its replacement needs another name. An offer that already has it keeps it, and can still be taken.

### Designing
- On a phone, the designer keeps the lowest price in view while features are chosen, or the daily pay once there's a price.
- An unsaved design comes back as it stood, even after following a suggestion: at Back, a link, a reload or in a new tab, with a line that says so and offers "Discard". It stays on the device until it's saved, discarded or canceled, or its buyer signs out, or for six months unopened.
- "Order this design again" copies the name, the colors and the features that are still offered, and the note if it's the person's own order. The price and date stay blank. Above the form it names each feature that was left out because it's retired, and each that has been renamed, with both names.
- If a feature is retired or brought back while a buyer is away from "Order this design again", their unsaved design waits for "Continue here".

### Offers
- Nobody can post an offer until a coordinator has set the rates.
- An open offer follows today's costs and minimum, so it can become short or fair with no word from its buyer. A short one may be posted, and weavers see what it would pay.
- The limits on offers are for each account, and the daily one goes by the day in India. Withdrawing an offer doesn't make room in that day, and changing one doesn't count.
- An offer may say when the sari is needed. Once that day has ended in India, the offer leaves the board until its buyer changes the date. A weaver is warned if the weaving would run past it, but may still take it.
- An offer that's both short and past its date says that both are in the way, on its screen and its buyer's card. Its screen has no "Offer it" or "Leave out", since it can't be saved without a new date. "Change" has them.
- Nothing is saved, and the person is told and can press again, if what a button acts on has changed just before the press. For taking, mending or withdrawing, that's the offer and its figures. For canceling, recording an entry or voiding one, it's also the stage, the days and the entries.

### Weaving
- A weaver whose loom is full still sees the board, and an offer's screen says why they can't take it. Anyone who has more than the limit keeps them, and can finish them.
- A weaver can't hand a commission back. A coordinator cancels it, and the buyer can order the design again.
- A press adds a day to the count that's saved, or takes one off, even if its screen is behind. Both halves of a double click count. A message says how many presses on a sari didn't count, or may not have, and stays until it's dismissed.
- Once more days are recorded than were agreed, every screen and the ledger's average give the lower daily pay, and the commission's screen also gives the agreed one.
- Pay under the minimum that applied when a commission was taken is marked "Under the minimum", on its screen and in the ledger, even if it was canceled.

### The cash book
Each taken commission has one, and no other says anything of one. Buyers pay the cooperative, which pays weavers.

| Stage | Due from the buyer | Due to the weaver |
|-|-|-|
| On the loom | Materials | Materials and wages |
| Finished | The price | The price, and any top-ups |
| Canceled, no days recorded | Nothing | Nothing |
| Canceled, with days | Materials and wages if they bear it, else nothing | Materials and wages, and any top-ups |

- The figures are the agreed ones. A finished sari's wages are its whole earnings.
- Canceling with days recorded shows these amounts, and asks whether the buyer or the cooperative bears them, unless it's the coordinator's own order.
- A canceled sari's screen, its weaver's card and its ledger row give its wages as what the weaver earns, for the days recorded.
- An entry or a payment in one go has whole rupees from ₹1, and an optional reference of up to 80 characters. Either can be recorded after the commission has closed. A refused amount's message gives the most allowed.
- What a buyer pays ahead while the sari is on the loom isn't owed back. A payment to the weaver needn't wait for the buyer's.
- A refund or a return may be for as much as the person's total, even if nothing is owed back.
- A top-up is on the weaver's side, and the cooperative bears it. Together, top-ups can't pass the days recorded times the minimum when it was taken, less the wages. They change neither the earnings, the daily pay nor its mark.
- A voiding needs a reason of up to 300 characters. The entry stays listed, struck through, with who voided it.
- Whoever has had too much owes it back, as after a canceling or a day taken off. Voiding a refund, a return or a top-up may leave someone so, and isn't refused for that.
- A buyer's card says what's left, or what they've paid ahead. "My loom" totals what the weaver is owed, and what they have to return.

### The ledger, and paying a weaver in one go
- The ledger has both balances, and four totals: buyers owe, to refund, owed to weavers, and to be returned. They follow its filters, include canceled work, and never offset one commission against another. "Unsettled" keeps the commissions that add to any of them.
- A name that two accounts share is followed by the email address.
- It offers "Pay this weaver" when its Weaver filter has exactly one ticked, and they're owed something. Other filters and the search make no difference.
- The amount starts at the most that this coordinator can pay. The dialog lists the commissions that it reaches, with what's owed on each and its share, and none for an amount that would be refused.
- The dialog says how much is left for another coordinator to pay, on saris that this one ordered or took. It also gives what the weaver has to return on others, which isn't taken off.
- Only "Record payment" records it, by mouse, touch or keyboard. Enter in a field does nothing, and that button doesn't have the focus when the dialog opens.
- If what the weaver is owed on any commission changes just before the press, nothing is saved. The coordinator is told, their amount stays, and they can press again. That includes a payment which another day's wages have since made up for. A change on the buyer's side, or only in what's to be returned, doesn't stop it.

### Accounts and mail
- Disabling an account cancels its open offers, and leaves alone any that were taken. It gets none of the mail below.
- When an invitation ends, its link is refused, the invitee leaves People, and the address is free again.
- A buyer is emailed when their order is taken, finished or canceled, and a weaver when their commission is canceled.
- Buyer and weaver are each emailed their own side's entries and voidings. A payment in one go sends the weaver just one email, with the amount, the reference and each sari's share.
