# Notes

## Rules that must always hold
1. No weaver can take a commission that pays less than the daily minimum after materials, at the rates in force when they take it.
2. Only one weaver ever takes a commission.
3. Once it's taken, a commission's price, features, materials and days never change, whatever happens to the rates.
4. A buyer whose offer falls short sees the lowest price that would do, and every single feature whose removal would be enough.
5. Daily pay is never shown as more than it is. So a commission's is never more than its earnings over the days recorded, apart from the figure labeled as agreed.
6. A weaver is never bound to terms that they didn't see.
7. Only a weaver takes a commission, in their own name, and never one that they ordered.
8. Only its buyer posts, changes or withdraws an offer. Only its weaver records the work. Only a coordinator cancels a commission or changes the price list.
9. A commission that has been finished, withdrawn or canceled stays as it is, and none is ever erased.
10. Nobody sees a commission that the table below doesn't give them.
11. A commission's dates are when it was posted, taken and closed. It has a reason for canceling just if it was canceled.
12. A commission is only taken with the feature names and drawings that its offer had when its buyer last saved it.
13. Nothing that's shown of a closed commission's design or figures changes with the price list.

| Who | Sees | May |
|-|-|-|
| A visitor | The sign-in page | Join, as a buyer |
| Anyone signed in | The price list, and their own orders | Post an offer, and change or withdraw it until it's taken |
| A weaver | Also every open offer, and the commissions that they took | Also take an offer, record days at the loom, and finish |
| A coordinator | Every commission, and everyone's email address | Also set the rates and features, cancel a commission, and invite, appoint or disable buyers and weavers |
| An admin | What a coordinator sees | Also appoint or disable coordinators and admins |

## Other rules
- Amounts are whole rupees, and weaving time is whole days. Daily pay is rounded down. Exactly the minimum is enough.
- Every sari starts from the plain one, whose materials and days the cooperative sets. It has up to 20 features, each at most once. Colors cost nothing.
- A short offer may be posted. Weavers see what it would pay, but can't take it.
- An open offer follows today's costs and minimum. Its buyer needn't agree again, so a rise can leave it short, and a fall can let a weaver take one that had been.
- A weaver may have up to 3 commissions that are neither finished nor canceled. At three they still see the board, and an offer's screen says why they can't take it. Anyone who already has more keeps them, and can finish them.
- A weaver can't hand a commission back. A coordinator cancels it, and the buyer can order the design again. What's owed for the days already woven is settled outside the app.
- Nobody can post an offer until a coordinator has set the rates.
- While any open offer has a feature, even a short offer or one past its date, an edit to its name or drawing is refused whole. Its materials, days and description can still change. It can be retired, and its replacement needs another name.
- A design that hasn't been saved yet doesn't hold its features. If one is renamed meanwhile, the form follows, and the offer is saved with the new name.
- A feature is retired, and never deleted. It can't be added to an offer after that, but an offer that already has it keeps it, and can still be taken.
- If an offer or its figures change just before someone presses a button that takes, mends, withdraws or cancels it, nothing is saved. They're told, and can press again.
- A buyer can have up to 10 open offers. Disabling an account cancels its open offers, and leaves alone any that were taken.
- Anyone with an email address may join and post at once. In one day in India, a buyer can post up to 30 offers that no weaver has taken. Withdrawing one doesn't make room, and changing one doesn't count. The limits are for each account.
- An offer that's withdrawn or canceled before anyone takes it keeps the features, materials, days and minimum that it had when it closed. README.md has the rule for those that an earlier release closed.
- "Order this design again" copies the name, the colors and the features that are still offered, and the note if it's the person's own order. The price and date stay blank. Above the form it names each feature that was left out because it's retired, and each that has been renamed, with both names.
- A coordinator has to give a reason for canceling, and can't cancel a finished sari.
- A weaver may record more days than were agreed, which doesn't change the terms. Daily pay is then the earnings over the recorded days, on every screen and in the ledger's average, and the commission's screen also gives the agreed daily pay. Fewer days never raise it, and taking is judged on the listed days.
- Pay under the minimum that applied when a commission was taken is marked "Under the minimum", on its screen and in the ledger, even if it was canceled.
- An offer may say when the sari is needed, which can't be in the past. Once that day has ended in India, the offer leaves the board until its buyer changes the date. A weaver is warned if the weaving would run past it, but may still take it.
- A buyer is emailed when their order is taken, finished or canceled, and a weaver when their commission is canceled. A disabled account gets no such mail. A change of rates sends none.
- In the ledger, a name that two accounts share is followed by the email address.
- Someone who stops being a weaver still sees the commissions that they took, and can finish them.
