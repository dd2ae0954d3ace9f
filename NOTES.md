# Notes

## Open questions
None.

## Rules that must always hold
1. No weaver can take a commission that pays less than the daily minimum after materials, at the rates in force when they take it.
2. Only one weaver ever takes a commission.
3. Once it's taken, a commission's price, features, materials and days never change, whatever happens to the rates.
4. A buyer whose open offer falls short sees the lowest price that would do, and every single feature whose removal would be enough, whatever its date.
5. Daily pay is never shown as more than it is. So a commission's is never more than its earnings over the days recorded, apart from the figure labeled as agreed.
6. A weaver is never bound to terms that they didn't see.
7. Only a weaver takes a commission, in their own name, and never one that they ordered.
8. Only its buyer posts, changes or withdraws an offer. Only its weaver records the work. Only a coordinator cancels a commission or changes the price list.
9. A commission that has been finished, withdrawn or canceled stays as it is, apart from its cash book, and none is ever erased.
10. Nobody sees a commission, or a side of its cash book, that the table below doesn't give them.
11. A commission's dates are when it was posted, taken and closed. It has a reason for canceling just if it was canceled.
12. A commission is only taken with the feature names and drawings that its offer had when its buyer last saved it.
13. Nothing that's shown of a closed commission's design or figures changes with the price list.
14. Every balance is exactly what's due, less the money recorded and not voided. No entry is ever edited or erased.
15. No payment takes a weaver past what's due, and more than the agreed price is never due from a buyer.
16. Only a coordinator records or voids an entry, and never on a commission that they ordered or took.
17. No entry or voiding takes a buyer's or a weaver's total below zero.
18. The entries of a payment in one go add up to exactly the amount entered, and either all of them are saved or none is.
19. Each of those entries is the share that the dialog showed.
20. Each press that adds a day or takes one off counts exactly once, or the weaver is told that it didn't.
21. An invitation ends if whoever last sent it is then disabled or demoted. README.md has the exception for those that an earlier release sent.

| Who | Sees | May |
|-|-|-|
| A visitor | The sign-in page | Join, as a buyer |
| Anyone signed in | The price list, and their own orders, with the buyer's side of each cash book | Post an offer, and change or withdraw it until it's taken |
| A weaver | Also every open offer, and the commissions that they took, with the weaver's side | Also take an offer, record days at the loom, and finish |
| A coordinator | Every commission, with both sides, and everyone's email address | Also set the rates and features, cancel a commission, record and void entries, and invite, appoint or disable buyers and weavers |
| An admin | What a coordinator sees | Also appoint or disable coordinators and admins |

## Other rules
- Amounts are whole rupees, and weaving time is whole days. Daily pay is rounded down. Exactly the minimum is enough.
- Every sari starts from the plain one, whose materials and days the cooperative sets. It has up to 20 features, each at most once. Colors cost nothing.
- A short offer may be posted. Weavers see what it would pay, but can't take it.
- An open offer follows today's costs and minimum. Its buyer needn't agree again, so a rise can leave it short, and a fall can let a weaver take one that had been.
- A weaver may have up to 3 commissions that are neither finished nor canceled. At three they still see the board, and an offer's screen says why they can't take it. Anyone who already has more keeps them, and can finish them.
- A weaver can't hand a commission back. A coordinator cancels it, and the buyer can order the design again.
- Nobody can post an offer until a coordinator has set the rates.
- While any open offer has a feature, even a short offer or one past its date, an edit to its name or drawing is refused whole. Its materials, days and description can still change. It can be retired, and its replacement needs another name.
- A design that hasn't been saved yet doesn't hold its features. If one is renamed meanwhile, the form follows, and the offer is saved with the new name.
- An unsaved design comes back as it stood, even after following a suggestion: at Back, a link, a reload or in a new tab, with a line that says so and offers "Discard". It stays on the device until it's saved, discarded or canceled, or its buyer signs out, or for six months unopened. If a feature of a design that's being ordered again has been retired or brought back meanwhile, it waits for "Continue here".
- A feature is retired, and never deleted. It can't be added to an offer after that, but an offer that already has it keeps it, and can still be taken.
- If an offer or its figures change just before someone presses a button that takes, mends, withdraws or cancels it, nothing is saved. They're told, and can press again.
- A buyer can have up to 10 open offers. Disabling an account cancels its open offers, and leaves alone any that were taken.
- Anyone with an email address may join and post at once. In one day in India, a buyer can post up to 30 offers that no weaver has taken. Withdrawing one doesn't make room, and changing one doesn't count. The limits are for each account.
- An offer that's withdrawn or canceled before anyone takes it keeps the features, materials, days and minimum that it had when it closed. README.md has the rule for those that an earlier release closed.
- "Order this design again" copies the name, the colors and the features that are still offered, and the note if it's the person's own order. The price and date stay blank. Above the form it names each feature that was left out because it's retired, and each that has been renamed, with both names.
- A coordinator has to give a reason for canceling, and can't cancel a finished sari.
- A weaver may record more days than were agreed, which doesn't change the terms. Daily pay is then the earnings over the recorded days, on every screen and in the ledger's average, and the commission's screen also gives the agreed daily pay. Fewer days never raise it, and taking is judged on the listed days.
- A press adds a day to the count that's saved, or takes one off, even if its screen is behind. Both halves of a double click count. A press that would take the count below 0 is refused.
- A message says how many presses on a sari didn't count, or may not have, and stays until it's dismissed.
- Pay under the minimum that applied when a commission was taken is marked "Under the minimum", on its screen and in the ledger, even if it was canceled.
- An offer may say when the sari is needed, which can't be in the past. Once that day has ended in India, the offer leaves the board until its buyer changes the date. A weaver is warned if the weaving would run past it, but may still take it.
- An offer that's both short and past its date says that both are in the way, on its screen and its buyer's card. Its screen has no "Offer it" or "Leave out", since it can't be saved without a new date. "Change" has them.
- A buyer is emailed when their order is taken, finished or canceled, and a weaver when their commission is canceled. A disabled account gets no such mail. A change of rates sends none.
- In the ledger, a name that two accounts share is followed by the email address.
- Disabling someone, or lowering their role at all, withdraws every unaccepted invitation that they were the last to send. Its link is refused, the invitee leaves People, and the address is free again. Restoring the sender doesn't bring it back. Anyone who has accepted stays, and raising a role withdraws nothing.
- Someone who stops being a weaver still sees the commissions that they took, and can finish them.

## The cash book
Each taken commission has one. It records money and moves none. Buyers pay the cooperative, which pays weavers.

| Stage | Due from the buyer | Due to the weaver |
|-|-|-|
| On the loom | Materials | Materials and wages |
| Finished | The price | The price, and any top-ups |
| Canceled, no days recorded | Nothing | Nothing |
| Canceled, with days | Materials and wages if they bear it, else nothing | Materials and wages, and any top-ups |

- The figures are the agreed ones. Wages are the earnings times the days recorded (at most those agreed), over the agreed days, rounded down. A finished sari's wages are its whole earnings.
- Canceling with days recorded shows these amounts, and asks whether the buyer or the cooperative bears them. Someone who cancels their own order bears them. A coordinator who took it, while they were a weaver, may cancel it and choose.
- A canceled sari's screen, its weaver's card and its ledger row give its wages as what the weaver earns, for the days recorded.
- An entry has whole rupees from ₹1, an optional reference of up to 80 characters, and who recorded it and when. It can be recorded after the commission has closed.
- A person's total is what was received from them less what was refunded, or what was paid to them less what they returned.
- A receipt can't take the buyer's total past what's due. On the loom they may pay ahead, up to the price, and that isn't owed back. A payment to the weaver needn't wait for the buyer's.
- A refund or a return may be for as much as the person's total, even if nothing is owed back.
- A top-up is only for a closed sari that's marked "Under the minimum", and the cooperative bears it. Together, top-ups can't pass the days recorded times the minimum when it was taken, less the wages. They change neither the earnings, the daily pay nor its mark.
- A refused amount's message gives the most allowed.
- A coordinator who ordered or took a commission sees both sides of its cash book.
- A wrong entry is voided once, with a reason of up to 300 characters. It stays listed, struck through, with who voided it, and stops counting.
- Whoever has had too much owes it back, as after a canceling or a day taken off. Voiding a refund, a return or a top-up may leave someone so, and isn't refused for that.
- If the entries, days or stage change just before someone records a single entry, voids or cancels, nothing is saved. They're told, and can press again.
- Buyer and weaver are each emailed their own side's entries and voidings, unless their account is disabled. Top-ups are on the weaver's side. A payment in one go sends just one email.
- A buyer's card says what's left, or what they've paid ahead. "My loom" totals what the weaver is owed, and what they have to return.
- The ledger has both balances, and four totals: buyers owe, to refund, owed to weavers, and to be returned. They follow its filters, include canceled work, and never offset one commission against another. "Unsettled" keeps the commissions that add to any of them.
- A taken commission that closed before there were cash books keeps its figures, says "Settled outside the app", and takes no entries. One that was on the loom starts with none. An offer that nobody took has no cash book, and says nothing of one.

## Paying a weaver in one go
- The ledger offers "Pay this weaver" when its Weaver filter has exactly one ticked, and they're owed something. Other filters and the search make no difference.
- The amount is whole rupees from ₹1, and starts at the most that this coordinator can pay. A larger one is refused, and the message gives the most allowed. The reference is optional, and up to 80 characters.
- It goes to the commissions on which the weaver is owed, in the order that they were taken, by the time and not just the day. A tie goes to the one posted first. Each is paid in full before the next gets anything.
- It passes over any that the coordinator ordered or took, and the dialog says how much that leaves for another coordinator to pay.
- The dialog lists the commissions that the amount reaches, with what's owed on each and its share. It lists none for an amount that would be refused.
- Only "Record payment" records it, by mouse, touch or keyboard. Enter in a field does nothing, and that button doesn't have the focus when the dialog opens.
- Each share becomes an ordinary "Paid to the weaver" entry with the reference, and can be voided on its own.
- What the weaver has to return on other commissions isn't taken off. The dialog gives its total, if there is any.
- If what the weaver is owed on any commission changes just before the press, nothing is saved. The coordinator is told, their amount stays, and they can press again. That includes a payment which another day's wages have since made up for. A change on the buyer's side, or only in what's to be returned, doesn't stop it.
- The weaver gets one email, with the amount, the reference and each sari's share, unless their account is disabled.

## On a phone
- While features are chosen, the designer keeps the lowest price in view, or the daily pay once there's a price.
