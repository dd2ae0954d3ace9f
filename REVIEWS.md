# Reviews

## 2027-01-09, at 42275f5
I found three small bugs. None loses data, gets a sum wrong, or shows anyone what isn't theirs.

### What I tried
- **The built server, with a mail relay:** a visitor, a buyer and a weaver calling a coordinator's exports; forged and repeated payments; 100 races between two coordinators; a kill with mail waiting; joining or inviting with an address that's in use; control characters in names; and dates from year 1 to 9999.
- **The page, in scenes and in Chromium:** paying through an outage, a restart, a reload, a hidden tab and lost replies; double taps and a held Enter; odd amounts and weavers' names; canceling at 0 and 20 days; voiding a top-up that was paid; and leaving or delaying "Take this commission?".
- **Size:** with 116 weavers and 20,000 commissions, the ledger opened in half a second, and one payment over 172 saris went through on a phone's screen.

### Bugs, worst first
Each starts from the example list. "The temple sari" is as in the ticket, at ₹20,850.

1. **Two weavers whose names differ only by an invisible character read the same in the ledger.**
   - Input: invite `Lakshmi` and `Lakshmi` followed by U+200C, and have each take a sari. It's the same with U+200B or U+200E, which come with pasted text, and with ರಾಜ್ with and without a final U+200C, which is an ordinary way to spell it in Kannada.
   - Right: each is followed by their email address, as NOTES.md says of a shared name. The coordinator picks whom to pay by that name.
   - Seen: the Weaver filter has two identical lines, "Lakshmi" and "Lakshmi", and the rows have no addresses either.
   - Likewise, `Temple border` followed by U+200C is accepted as a new feature beside `Temple border`, though README.md says that no two have the same name.
2. **Someone who joins under a weaver's name breaks a ledger that's filtered to that weaver.**
   - Input: wasim is owed ₹29,686. Tick him, press "Pay this weaver" and type 5000. Meanwhile a stranger joins as a buyer named "wasim".
   - Right: the filter and the dialog stay on him, since he's still the one weaver ticked and is owed the same.
   - Seen: the dialog closes with a notice that quotes the typing, the button goes, no rows are left, and "Owed to weavers" says ₹0. The filter now lists "wasim" and "wasim (wasim@example.com)". Ticking the second brings his rows back, but not the button, since the first is still ticked.
3. **A canceled sari that ran over gives its wages for the wrong number of days.**
   - Input: record 20 days on the temple sari, which was agreed at 15, and cancel it.
   - Right: ₹10,500 for 20 days. NOTES.md says that its screen gives the wages "for the days recorded", and its card does say so.
   - Seen: its screen says "The weaver earns ₹10,500" and "For weaving 15 days". The daily pay of ₹525 and "20 of 15 days woven" are right.

### For the owner to decide
I saw each of these. The rules allow them, but they could hurt someone.
- **Can a coordinator undo "Mark as finished"?** A weaver can press it straight after taking a sari, with no days recorded. The buyer then owes the whole price, and nobody can cancel or reopen it. It also frees the loom, so one weaver took and finished eight in a row, and "Pay this weaver" started at ₹1,66,800.
- **Should the days recorded be limited to those that have passed?** A weaver can record all 15 on the first day, and is then owed the whole price. Recording 99,999 on a ₹9,700 sari allowed a top-up of ₹6,99,95,100.
- **Should a coordinator cancel a sari that they took as a weaver?** One recorded 15 days at once, canceled it and chose the buyer, who then owed ₹20,850 for no sari.
- **Who pays for silk that's bought before the first day?** A weaver who was paid ₹10,350 for materials has to return all of it if the sari is canceled with no days. The dialog says only that "nothing will be due on either side". A coordinator can do that to their own order, and is then owed back all that they paid.
- **Should a repeated reference get a warning?** A second coordinator who opens the dialog after the first has paid can record the same ₹5,000 and "NEFT 88" again.
- **Should the payment's dialog ignore an Enter just after it opens?** Pressing Enter twice on "Pay this weaver", 0.2 seconds apart, recorded all ₹29,686 and mailed the weaver. Undoing it takes a voiding, and another email, for each sari.
- **Should a sari's name be kept to one line?** A buyer who calls the server directly can put line breaks in it. If a weaver takes that sari, the payment's email has the buyer's lines as if they were the cooperative's. Mine showed a share of ₹1, then "To collect it, confirm your PIN at" and a link.
- **Should a buyer agree again when a short offer becomes fair?** One at ₹20,000 was told that no weaver could take it. The minimum fell to ₹600, a weaver took it, and the buyer owed ₹10,350 with no way to withdraw.
- **Should the dialog warn of saris from before the cash book?** One that was on the loom at the upgrade counts as wholly unpaid until its earlier payments are entered, so the amount that it starts at includes them. Only README.md says so.
