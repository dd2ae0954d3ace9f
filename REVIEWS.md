# Reviews

## 2027-01-09, at 42275f5
I found three small bugs. None loses data, gets a sum wrong, or shows anyone what isn't theirs.

### What I tried
- **The built server, with a mail relay:** a visitor, a buyer and a weaver calling a coordinator's exports; forged and repeated payments; 100 races between two coordinators; a kill with mail waiting; joining or inviting with an address that's in use; control characters in names; and dates from year 1 to 9999.
- **The page, in scenes and in Chromium:** paying through an outage, a restart, a reload, a hidden tab and lost replies; double taps and a held Enter; odd amounts and weavers' names; canceling at 0 and 20 days; voiding a top-up that was paid; and leaving or delaying "Take this commission?".
- **Size:** with 116 weavers and 20,000 commissions, the ledger opened in half a second, and one payment over 172 saris went through on a phone's screen.

### Bugs, worst first
Each starts from the example list. "The temple sari" is as in the ticket, at ₹20,850.

1. **Two weavers whose names differ only by an invisible character read the same in the ledger.**
   - Input: invite `Lakshmi` and `Lakshmi` followed by U+200C, and have each take a sari. It's the same with U+200B or U+200E, which come with pasted text, and with ರಾಜ್ with and without a final U+200C, which is an ordinary way to spell it in Kannada.
   - Right: each is followed by their email address, as NOTES.md says of a shared name. The coordinator picks whom to pay by that name.
   - Seen: the Weaver filter has two identical lines, "Lakshmi" and "Lakshmi", and the rows have no addresses either.
   - Likewise, `Temple border` followed by U+200C is accepted as a new feature beside `Temple border`, though README.md says that no two have the same name.
2. **Someone who joins under a weaver's name breaks a ledger that's filtered to that weaver.**
   - Input: wasim is owed ₹29,686. Tick him, press "Pay this weaver" and type 5000. Meanwhile a stranger joins as a buyer named "wasim".
   - Right: the filter and the dialog stay on him, since he's still the one weaver ticked and is owed the same.
   - Seen: the dialog closes with a notice that quotes the typing, the button goes, no rows are left, and "Owed to weavers" says ₹0. The filter now lists "wasim" and "wasim (wasim@example.com)". Ticking the second brings his rows back, but not the button, since the first is still ticked.
3. **A canceled sari that ran over gives its wages for the wrong number of days.**
   - Input: record 20 days on the temple sari, which was agreed at 15, and cancel it.
   - Right: ₹10,500 for 20 days. NOTES.md says that its screen gives the wages "for the days recorded", and its card does say so.
   - Seen: its screen says "The weaver earns ₹10,500" and "For weaving 15 days". The daily pay of ₹525 and "20 of 15 days woven" are right.

### For the owner to decide
I saw each of these. The rules allow them, but they could hurt someone.
- **Can a coordinator undo "Mark as finished"?** A weaver can press it straight after taking a sari, with no days recorded. The buyer then owes the whole price, and nobody can cancel or reopen it. It also frees the loom, so one weaver took and finished eight in a row, and "Pay this weaver" started at ₹1,66,800.
- **Should the days recorded be limited to those that have passed?** A weaver can record all 15 on the first day, and is then owed the whole price. Recording 99,999 on a ₹9,700 sari allowed a top-up of ₹6,99,95,100.
- **Should a coordinator cancel a sari that they took as a weaver?** One recorded 15 days at once, canceled it and chose the buyer, who then owed ₹20,850 for no sari.
- **Who pays for silk that's bought before the first day?** A weaver who was paid ₹10,350 for materials has to return all of it if the sari is canceled with no days. The dialog says only that "nothing will be due on either side". A coordinator can do that to their own order, and is then owed back all that they paid.
- **Should a repeated reference get a warning?** A second coordinator who opens the dialog after the first has paid can record the same ₹5,000 and "NEFT 88" again.
- **Should the payment's dialog ignore an Enter just after it opens?** Pressing Enter twice on "Pay this weaver", 0.2 seconds apart, recorded all ₹29,686 and mailed the weaver. Undoing it takes a voiding, and another email, for each sari.
- **Should a sari's name be kept to one line?** A buyer who calls the server directly can put line breaks in it. If a weaver takes that sari, the payment's email has the buyer's lines as if they were the cooperative's. Mine showed a share of ₹1, then "To collect it, confirm your PIN at" and a link.
- **Should a buyer agree again when a short offer becomes fair?** One at ₹20,000 was told that no weaver could take it. The minimum fell to ₹600, a weaver took it, and the buyer owed ₹10,350 with no way to withdraw.
- **Should the dialog warn of saris from before the cash book?** One that was on the loom at the upgrade counts as wholly unpaid until its earlier payments are entered, so the amount that it starts at includes them. Only README.md says so.

## 2027-01-09, at 1d87d18
I looked where the review above didn't, and found two small bugs, both in the designer. Neither loses anything that was saved, gets a sum wrong, or shows anyone what isn't theirs. The code hasn't changed, so the three bugs above are still open.

### What I tried
- **The designer, in Chromium:** a reload, Back and a closed tab; changing one offer in two tabs, or as it's taken; ordering again as the price list changes; double presses on the suggestions; half-typed dates; and prices in other scripts and languages.
- **The price list and the ledger:** two coordinators editing at once, 128 features, names that nearly match, and the ledger's search, sorting and filters.
- **Accounts and mail:** being demoted or disabled with a screen open, two people on one device, two admins demoting each other, rows moving under an open menu, Tamil addresses, and a relay that refuses one recipient.
- **Saved data:** upgrading from builds of 8ac60e7 and b3333dc with a commission at each stage, going back, a second server on the same folder, and a journal cut short. I couldn't try `out/backup`, since this toolchain lacks the extra tools that make it.
- **Size:** "My orders" and "My loom" opened in under 3 seconds with 2,000 saris, and under 8 with 6,000.

### Bugs, worst first
Each starts from the example list.

1. **A buyer who follows a suggestion loses their design at Back or a reload.**
   - Input: on "Design a sari", choose Indigo and tick Temple border, Brocade end panel and Hand-tied tassels. Enter "Wedding sari" and 15000. Press "Offer it", or "Leave out" beside Brocade end panel. Then open "Price list" and go Back, or reload.
   - Right: the design is still there, as it is after the same steps without that press. Following a suggestion is what the app asks a buyer to do.
   - Seen: the form is blank, with a crimson body and no features. A notice says "This page has changed" and quotes the name and the price, but the colors and the features are gone. It's the same after closing the tab and opening it again.
2. **"Order this design again" can leave out a feature with nothing on the form to say so.**
   - Input: a buyer's temple sari has been taken, and a coordinator retires Temple border. The buyer presses "Order this design again" and types a price. The coordinator then chooses "Offer it again" for Temple border.
   - Right: Temple border is either ticked or still named above the form. NOTES.md says that the features still offered are copied, and that each one left out is named.
   - Seen: the message goes, as if the design were whole again, but Temple border stays unticked. "Post this offer" saves the sari without it. If no price had been typed, it does get ticked.

### For the owner to decide
I saw each of these. The rules allow them, but they could hurt someone.
- **Should every press of "Add a day" count?** It's the only way to record days, and quick presses are taken for a double press, with no message. Six presses a third of a second apart recorded three days on a touch screen, and one with a mouse. The count that's shown is true, but a weaver who doesn't check it is due less.
- **Should posting an offer ask first?** Enter in "Your price" posts it, though that's where a buyer tries out prices. One that was posted at ₹2,08,500 for ₹20,850 was taken while its buyer was correcting it, and its price was then fixed.
- **Should the email about a canceling say what's due?** A buyer who was made to bear 7 days of the temple sari owed ₹15,250. Their email said only that the cooperative had canceled it, with a link.
- **Should disabling an admin end the invitations that they sent?** One invited another address as an admin, and was then disabled. The link still worked, and gave an admin's rights.
- **Should People show who invited an account?** A coordinator invited a second address of their own as "Meera", ordered from it, and recorded ₹20,850 as received on that order. README.md names this gap, and the ledger shows nothing that links the two.
- **Should "Make admin" ask first?** It takes one press, in the menu that has "Make weaver", and the new admin can demote or disable the rest. Only the form for inviting says so.
- **Should "Order this design again" say when a drawing has changed?** After Temple border was redrawn as "Fine stripes", the form ticked it and drew stripes, with no message. A new name does get one.
- **Should every date be India's?** On a device in Los Angeles, one sari was taken on January 9 in the ledger, and on January 8 on its own screen.
