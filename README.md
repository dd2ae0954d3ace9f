# Days at the Loom

A silk cooperative's commission board. It turns a buyer's offer into a weaver's daily earnings, and suggests simpler designs when the offer falls short.

- **Buyers** design a sari and name a price. If it's too low, they see the lowest price that would do, and each feature that they could leave out instead. Then they watch it being woven.
- **Weavers** see what each offer pays a day after materials, take one, and record their days at the loom.
- **Coordinators** set the daily minimum and the features, appoint weavers, and keep the ledger and each commission's cash book. With the ledger filtered to one weaver, "Pay this weaver" records one transfer across their saris.

[NOTES.md](NOTES.md) has the rules. The app records what's paid and owed, but moves no money.

## Starting it

    ADMIN_EMAIL=you@example.com ADMIN_PASSWORD='a long password' stet run --watch

Open http://127.0.0.1:8081 and sign in. Set the rates, or press "Start from an example list", whose figures are made up. Then invite a weaver under People. Anyone can join as a buyer, and `stet run` prints the mail that it would send. The server also starts with no settings, but then nobody is in charge. Any admin can demote or disable the others.

    stet prove              # proves the claims
    stet test --scripts     # runs the tests, which need Node 22.15 or later and Chromium
    stet accept             # records the stored types, after they change

### Offers that an earlier release closed
Earlier releases saved no figures with an offer that was withdrawn or canceled before anyone took it. **Such an offer keeps the features and figures that it shows when this release first starts,** from the price list as it stands then.

Take a backup before that start, since an earlier release won't open the data afterward unless it's told to drop those figures (`stet doc STORE-MIGRATIONS.back`).

### Commissions from before the cash book
A taken commission that an earlier release closed says "Settled outside the app". **One that's on the loom starts with no entries,** so record what has already been paid on it, or its balances will say that all of it is owed.

Take a backup before this upgrade too. An earlier release won't open the data once an entry has been recorded, or a taken commission has closed.

### Invitations from an earlier release
Earlier releases didn't save who sent an invitation. **One that they sent stays, even if its sender is disabled or demoted,** so look for "Invited" under People, and withdraw any that you don't want. If it's sent again, it belongs to whoever did that.

Take a backup before this upgrade too. An earlier release won't open the data once an invitation has been sent.

## What's proved
Here "a coordinator" includes an admin. Nearly all of these are about the server and the sums. What the page draws from them is only tested.

Of commissions, for every change that the server can make (`State.rules` in src/state.stet):
- A commission is only taken if it pays at least the daily minimum after materials, at the buyer's price and the rates then in force. Each feature is agreed with the name, drawing, materials and days that it then had.
- Once it's taken, its weaver, price, features, materials and agreed days never change. So only one weaver ever takes it.
- Only a weaver takes it, in their own name, and never their own order. Only that weaver records its days or finishes it.
- A weaver only takes one if that leaves at most three on their loom.
- Only its buyer posts, changes or withdraws an offer. Only a coordinator cancels one, or changes the price list.
- A commission begins as an open offer and is never erased. Once it's finished, withdrawn or canceled, only its cash book can change.
- An offer that closes untaken is saved with the features, materials, days and minimum that it then had.
- A commission's dates are when it was posted, taken and closed. Canceling gives a reason, and nothing else sets or changes one.
- No offer is posted, changed or taken once the day that it's needed by has ended in India.
- An offer gains only features that are listed and not retired, and a feature is never deleted.
- A feature's name and drawing don't change while any open offer has it. So they're still those that the buyer saved when a weaver takes it.
- A buyer has at most ten open offers, and posts at most thirty a day that no weaver takes.

Of cash books, for every change too:
- An entry is never edited or erased, and is voided at most once. It says who recorded or voided it, and when.
- Only a coordinator who neither ordered nor took a commission records or voids its entries, and only if it has a cash book. One that's on the loom has one, and keeps it when it closes.
- No payment takes a weaver past what's then due. No receipt takes a buyer past what's then due, or past the price while the sari is on the loom. What's due can fall later, as after a canceling, and leave someone with money to give back.
- Top-ups are only for a closed sari that paid under the minimum, and bring it no higher than that.
- No entry or voiding takes a buyer's or a weaver's total below zero.
- Canceling with days recorded says who bears them, and that's the buyer if they're the one who cancels.

Of what's due, and of recording it (src/book.stet, src/cashier.stet, src/office.stet):
- What's due on each side is what the table in NOTES.md gives, from the agreed figures. More than the agreed price is never due from a buyer, and a weaver who has recorded a day is always due more than the materials.
- An entry, a voiding or a canceling is refused if the page that sent it is behind on the stage, the days, or the number of entries and voidings.
- An entry is saved with the kind, amount and reference that were sent, and a canceling with the bearer who was chosen.
- A voiding voids the entry that was named. That it voids no other in the same book is only tested.

Of paying a weaver in one go (share/payout.stet, src/payday.stet):
- Only a coordinator gets the list of saris to pay. It has each one on which the weaver is owed, once and with the true amount. They're in the order taken, and a tie goes to the one posted first. Those that the coordinator ordered or took are listed apart, and aren't paid.
- The shares add up to the amount. Each is at least ₹1 and at most what's owed, and a sari is paid in full before the next gets anything.
- A payment is refused unless the list that the page sends back still has the right saris, and what's owed on each.
- A payment adds one "Paid to the weaver" entry for each share, with the reference, and changes no other book. The entries add up to exactly the amount. A refused payment changes nothing.

Of taking or mending an offer (src/weaving.stet, src/orders.stet):
- A weaver is bound only to the very offer and figures that their page sent back, and no other code can make an agreement.
- A weaver who sends back the current terms of someone else's fair, open offer isn't refused, unless its day has passed or they have three on the loom.
- The page only takes a commission after a yes in a dialog (site/src/app.stet).
- A short offer's "Offer it" and "Leave out" are refused if the offer or figures that the page sent back have changed.

Of recording days (src/weaving.stet):
- A call adds or takes off exactly the days that it names, and changes nothing else in any commission. One that's refused changes nothing. That each press makes one such call is only tested.
- A sari's weaver isn't refused while it's on the loom, unless the count would go below 0 or above 99,999.

Of every price and design (share/quote.stet, src/same_price.stet):
- Daily pay is the price less materials, over the agreed days or the recorded ones, whichever are more, rounded down.
- An average daily pay is all the earnings over all the days, rounded down. It's never more than the best-paid commission in it earns.
- Wages are the earnings times the days recorded, up to those agreed, over the agreed days, rounded down. If the price covers the materials, they're at most the earnings, and at least the daily pay times the days recorded.
- The lowest price is enough, no lower one is, and it's never more than a buyer can offer.
- The features suggested for a short offer are exactly those whose removal alone is enough. Following one gives a fair offer at the pay that was promised, if the price list hasn't changed.
- From the same price list, the designer's sums give the same materials, days, pay, lowest price and suggestions as the server's.
- The preview of new rates keeps each offer's price and features as they are.

Of what the server sends for a commission's screen, a buyer's orders, the board and a weaver's loom (src/access.stet, src/listing.stet, and the claims on each query):
- They have only commissions that NOTES.md lets that person see.
- None is left out of a buyer's orders or a weaver's loom. The board has every open offer whose day hasn't passed.
- Each commission has its true offer and status. Its figures are today's if it's open, the agreed ones if it was taken, and otherwise those that it closed with.
- Each has its daily pay for the days recorded, and what its weaver earns, which for a canceled sari with a cash book is its wages. It's marked "Under the minimum" just if it was taken, and now pays less than the minimum that it was taken at.
- Each has just the sides of its cash book that NOTES.md lets that person see, with every entry's kind and amount, and whether it's voided. Each balance is exactly what's due, less the money recorded and not voided.
- No change to the price list alters the design or figures of a taken or closed commission (src/closed.stet).

Of the ledger (src/ledger.stet):
- Only a coordinator gets it. Each row has the agreed figures, and the same earnings, daily pay and mark as the commission's screen.
- A weaver's balance is what's due, less what they've been paid. A buyer's is too, once what they've paid ahead is counted. How much of it is "paid ahead", and not "to collect" or "to refund", is only tested.

Of who may see and do what (src/privacy.stet, src/access.stet, src/office.stet):
- What's sent of a commission is the same whatever is recorded on a side that the person may not see.
- Opening, changing, withdrawing, taking or working on a hidden commission gets just the answer that a missing one would.
- The list of what a person may do to a commission is exactly what NOTES.md allows them at its stage.
- Clearing a disabled buyer's offers cancels all of their open ones, and nothing else.

### Where the proofs stop
- They're about calls that return, and take the word of Stet's store and libraries. They say nothing of a panic, a full disk or how long a reply takes.
- They go by accounts, so a coordinator who orders from a second account isn't known to be its buyer. And they take a weaver's word for the days recorded, and that a sari is finished.
- The rules are about this build's changes. Rows from a backup or another release aren't tested against them at a start. So an offer whose feature was renamed under an earlier release has the new name, since the old one wasn't saved.
- The limits of ten offers, thirty a day and three on the loom are proved of the counts that the store's indexes give. That those count the right commissions is only tested.
- The proof about hidden commissions covers `orders.one` and the mutations that src/privacy.stet lists. A new query needs a claim of its own.

## What's checked at run time
On every change, and not proved: that each commission which it touches can still be priced, and that only a coordinator sets someone else's name.

## What's only tested
- All that the page shows, including its buttons, which figures and features it passes to the sums, and how it writes an amount.
- That the terms, days and entries which the page sends back are those that the person was shown, and that a weaver was asked about.
- That every press which adds a day or takes one off counts once, or the weaver is told, through double clicks, slow or lost replies and outages (src/days.tests).
- That disabling or demoting someone withdraws just the unaccepted invitations that they last sent, which is compared with a plain model, and that an earlier release's stay (src/invitations.tests). The compiler checks that nothing else in the server invites, disables or changes a role.
- That an unsaved design comes back as it stood, and goes at Cancel or a sign-out (src/coming_back.tests).
- That a short offer's buyer is shown the lowest price and each removal, whatever its date (src/advice.tests).
- That Enter in the payment's fields records nothing, and that a second Enter saves nothing in a dialog which the first opened (src/pay_dialog.tests, src/screens.tests).
- That the other things which are allowed do go through, and save what was asked for. src/model.tests compares the server with a plain model of the rules.
- That a list has nothing which belongs on another screen, that the ledger leaves nothing out, and the order of each.
- That no count, order, id or other reply gives away a hidden commission or an email address (src/access.tests).
- The names, dates, references and reasons that are sent with a commission, its entries and a payment's shares.
- The weaver and status in each row of the ledger, the "Unsettled" filter, the totals on the loom and the ledger, and which commissions the ledger's average counts.
- That "Pay this weaver" is for the weaver who was ticked, and that its dialog shows the shares of the very list and amount that it sends. It calls the server's own proved function for them. The total to be returned is only tested too (src/pay_dialog.tests).
- That a crash saves all of a payment or none, and that a payment which new wages have made up for still stops a screen that's behind (src/payday.tests).
- That a refused amount's message gives the most allowed, and that so much does go through.
- That the data of the last release without cash books opens, and what it then shows (src/upgrade.tests).
- That the lowest price or the daily pay stays in view on a phone (src/designer.tests).
- That the ledger tells namesakes apart, and that no two features have the same name. Both miss names that differ only by an invisible character ([REVIEWS.md](REVIEWS.md)).
- What "Order this design again" copies, and that it names each feature that's left out or renamed.
- That no link leads to a refusal, and that the longest text fits on a phone (src/screens.tests).
- That a start copies the price list for offers which an earlier release closed (src/old_prices.tests). That the copy never changes afterward is proved.
- Mail, including that an entry is only mailed to its own side and that a payment in one go sends just one, the warning that a sari would be late, accounts and roles, and that disabling a buyer does clear their offers.
- Races (src/races.tests), lost replies and crashes, which the tests simulate.
- That each of the rules in `State.rules` refuses a change that breaks it (src/state.tests).

## Finding your way
- share/ has the sums and the types that the page and the server both use. Start with quote.stet.
- src/ is the server, with its tests. state.stet has the data, rules/ how it may change, and access.stet who may see and do what. book.stet works out what's due and what's left, cashier.stet records and voids entries, and payday.stet pays a weaver in one go. closed.stet, privacy.stet and same_price.stet hold only proofs.
- site/src/ is the page, which starts in app.stet.

The page uses Stet's look, data tables, dialogs, menus, toasts, drafts and icons. A commission's bill is a plain table and not extra/data_table, since it's a few fixed lines over a total, with nothing to sort or filter. A cash book's entries are a plain list for the same reason: there are a few on each side, in the order that they were recorded. A payment's shares are a plain table too, since their order is the rule and mustn't be sorted or filtered. The board is cards and not a data table, since each offer leads with its drawing.

## Putting it online
Stet's pages are experimental.

For a hosting service, run `stet release --verify --target x86_64-linux-gnu` and then `stet deploy docker`, which adds a Dockerfile and out/backup. Ship everything in out/, and give it these settings. `stet doc DEPLOY BACKUPS` has the rest.
- HOST=0.0.0.0 serves other machines, and PORT is 8080 by default. HOSTS lists the names that people call it by, separated by commas, such as notes.example.com or a router's nas.lan or nas.fritz.box. The server refuses any other, apart from an address or a local name such as localhost.
- STET_BEHIND_PROXY=https says that a proxy in front of it handles TLS. With no proxy, as on a local network, set it to `none`. Passwords and cookies then travel unencrypted.
- DATA is the folder that it saves in, which has to be on a disk that lasts. After the first start, set DATA_THERE=1, so that it won't start empty if that disk is missing. Back it up with `out/backup --from FOLDER --to NEW_FOLDER`, and never with cp.
- ADMIN_EMAIL and ADMIN_PASSWORD add an admin. Use an address that's yours, since its mail can reset the password. If no admin can sign in, a new address adds another.
- SMTP is the mail relay's HOST:PORT, and SMTP_LOGIN is user:password@HOST if it needs a login. MAIL_FROM is the sender's address, and SITE_URL is where a mail's links lead.
