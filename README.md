# Days at the Loom

This is a commission board for a silk cooperative. It turns a buyer's offer into a weaver's daily earnings, and suggests simpler designs when the offer falls short of the cooperative's minimum.

- **Buyers** design a sari and name a price. If it's too low, they see the lowest price that would do, and each feature that they could leave out instead.
- **Weavers** see what each offer pays a day after materials, take one, and record their days at the loom.
- **Coordinators** set the rates and features, appoint weavers, and record what's paid on each sari. An admin can do all that a coordinator can.

The app keeps a record of what's paid and owed, but moves no money. [NOTES.md](NOTES.md) has its rules in detail.

## An example: from a first start to a weaver taking a sari

Start the server from the project's folder. It saves in data/, which it creates, and prints its mail in the terminal instead of sending it.

    ADMIN_EMAIL=admin@example.com ADMIN_PASSWORD='a long password' stet run

1. **Set the prices.** Open http://127.0.0.1:8080, and sign in with that address and password. Press "Start from an example list", whose figures are made up. Its minimum is ₹700 a day.
2. **Invite a weaver.** Under People, press "Invite someone". Enter Wasim and wasim@example.com, choose Weaver, and press "Invite". The terminal prints a link, which you'll need in step 6. Sign out, from the menu at the top right.
3. **Join as a buyer.** Press "Create an account", enter bina@example.com, a name and a long password, and press "Join". Enter the code that the terminal prints, and press "Join" again.
4. **Design a sari.** Tick Temple border, Brocade end panel and Hand-tied tassels. Name it "Temple sari", and enter a price of 15000. Materials take ₹10,350, which leaves ₹4,650 for 15 days, or **₹310 a day**. The page says that the lowest price is **₹20,850**, and that the only removal which would do is Brocade end panel, at **₹983 a day**.
5. **Offer enough.** Press "Offer it". The price becomes 20850, which pays **₹700 a day**. Press "Post this offer", and sign out.
6. **Take it.** Open the link from step 2, set a password, and sign in as wasim@example.com. Open "Temple sari" on the board, press "Take this commission", and then "Take it". The sari is now "On the loom", and its price and features are fixed.

## What's proved

`stet prove` shows that these hold for every input. They're nearly all about the server and the sums, and what the page draws from them is only tested. These four matter most:

- **No weaver takes a sari that pays less than the daily minimum** after materials, at the rates then in force.
- **Only one weaver ever takes it,** and its price, features, materials and agreed days never change afterward.
- **The advice on a short offer is exact.** The lowest price is enough and no lower one is. The features suggested are just those whose removal alone is enough.
- **Every balance is what's due, less the money recorded and not voided.** No entry is ever edited or erased.

The rest are listed by subject.

**Pay** (share/quote.stet, src/same_price.stet)
- Daily pay is the price less materials, over the agreed days or the recorded ones, whichever are more. An average is all the earnings over all the days. Both are rounded down.
- Wages are the earnings times the days recorded, up to those agreed, over the agreed days, rounded down.
- From the same price list, the designer's sums and the server's agree.

**Offers and the price list** (src/rules/, src/orders.stet)
- Only its buyer posts, changes or withdraws an offer, and only a coordinator changes the price list.
- A buyer has at most ten open offers, and posts at most thirty a day that no weaver takes.
- No offer is posted, changed or taken once the day that it's needed by has ended in India.
- An offer gains no retired feature. A feature is never deleted, and keeps its name and drawing while an open offer has it.
- "Offer it" and "Leave out" on a posted offer are refused if the terms that the page sent back have changed.

**Taking and weaving** (src/rules/, src/weaving.stet)
- Only a weaver takes a sari, in their own name, never their own order, and only if that leaves at most three on their loom.
- They're bound only to the terms that their page sent back, and the page only sends them after a yes in a dialog.
- A weaver with room who sends back the current terms of someone else's fair, open offer isn't refused, unless its day has passed.
- Only its weaver records its days or finishes it. A call adds or takes off exactly the days that it names, and keeps the count from 0 to 99,999.

**Closing** (src/rules/, src/office.stet, src/closed.stet)
- Only a coordinator cancels, and has to give a reason. If days are recorded, they also say who bears them, which on their own order is themselves.
- A commission is never erased, and its dates are when it was posted, taken and closed. Once it has closed, only its cash book can change.
- An offer that closes untaken keeps the features and figures that it then had. No change to the price list alters what's sent of a taken or closed commission.

**Cash books** (src/rules/, src/book.stet, src/cashier.stet)
- What's due is what the table in NOTES.md gives, and never more than the agreed price from a buyer.
- Only a coordinator who neither ordered nor took a sari records or voids its entries. An entry is saved as it was sent, is voided at most once, and says who did each and when.
- No payment takes a weaver past what's then due. No receipt takes a buyer past what's then due, or past the price while the sari is on the loom. Nothing takes either's total below zero.
- Top-ups are only for a closed sari that paid under the minimum, and bring it no higher than that.
- An entry, a voiding or a canceling is refused if its page is behind on the stage, the days, or the number of entries and voidings.

**Paying a weaver in one go** (share/payout.stet, src/owing.stet, src/payday.stet)
- The amount goes to the saris on which the weaver is owed, in the order taken, and a tie goes to the one posted first. Each is paid in full before the next gets anything. Any that the coordinator ordered or took are passed over.
- Each share becomes one entry, and they add up to exactly the amount. A refused payment changes nothing.
- It's refused unless the page sent back the right saris, and what's now owed on each.

**What each person is sent** (src/access.stet, src/listing.stet, src/ledger.stet, src/privacy.stet)
- A commission's screen, the board, "My orders" and "My loom" are sent only the commissions, and the sides of their cash books, that NOTES.md lets that person see. Each has its true terms, status, pay and balances.
- None is left out of a buyer's orders or a weaver's loom, and the board has every open offer whose day hasn't passed.
- Opening, changing, withdrawing, taking or working on a hidden commission gets the answer that a missing one would.
- Only a coordinator gets the ledger. Its rows have the true figures and balances, counting what a buyer has paid ahead.

### Where the proofs stop
- They're about calls that return, and take the word of Stet's store and libraries. They say nothing of a panic, a full disk or how long a reply takes.
- They go by accounts, so a coordinator who orders from a second account isn't known to be its buyer. They also take a weaver's word for the days recorded, and that a sari is finished.
- They cover this build's changes, and not rows from a backup or another release.
- The limits of ten, thirty and three are proved of the counts that the store's indexes give. That those count the right commissions is only tested.
- Two rules are checked on every change, and aren't proved: a commission that it touches can still be priced, and only a coordinator sets someone else's name.

## What's only tested
`stet test --scripts` runs the tests, which need Node 22.15 or later and Chromium. They cover these, which aren't proved:

- **The page.** That's all that it shows, which figures it passes to the sums, and that what it sends back is what the person saw. It includes unsaved designs, "Order this design again", counting each press of "Add a day", what Enter does in a dialog, and fitting on a phone.
- **That what's allowed goes through,** and saves what was asked for. src/model.tests compares the server with a plain model of the rules.
- **The details of what's sent.** These are names, dates, references and reasons, each list's order, that a list has nothing which belongs elsewhere, and the most allowed that a refusal gives.
- **The rest of the ledger and the cash books.** That's the ledger's totals, filters, weavers and statuses, that it leaves nothing out, how much is "paid ahead" or to be returned, and that a voiding voids no other entry. It's also that a payment which new wages have made up for still stops a screen that's behind.
- **Privacy beyond the claims.** No count, order, id or other reply gives away a hidden commission or an email address.
- **Accounts and mail.** That includes roles, telling names apart, ending an invitation when its sender loses their rights, and that disabling a buyer cancels their offers.
- **Races, lost replies and crashes,** which the tests simulate, and opening the data and queued mail of earlier releases.
- **That each of the store's rules refuses a change which breaks it.**

## Known limits
- The screen of a sari that ran over gives its agreed days beside "For weaving", and not the days recorded.
- If someone joins under a weaver's name, a ledger that's filtered to that weaver empties, and the payment's dialog closes.
- Names that differ only by an invisible character aren't told apart, whether they're people's or features'.
- "Order this design again" says nothing of a changed drawing. If a retired feature comes back after the buyer has typed, it stays unticked and its warning goes.
- Line breaks in a sari's name or a reference reach the mail.
- Finishing can't be undone, and the days recorded aren't limited to those that have passed.
- A sari's screen gives dates in the device's time zone, and the ledger gives them in India's.

## Putting it online
Stet's pages are experimental. For a hosting service, run `stet release --verify --target x86_64-linux-gnu` and then `stet deploy docker`, which adds a Dockerfile. Ship everything in out/, and give it these settings. `stet doc DEPLOY BACKUPS` has the rest.

- HOST=0.0.0.0 serves other machines, and PORT is 8080 by default. HOSTS lists the names that people call it by, separated by commas, such as loom.example.com or nas.lan. The server refuses any other, apart from an address or a local name such as localhost.
- STET_BEHIND_PROXY=https says that a proxy in front of it handles TLS. With no proxy, as on a local network, set it to `none`. Passwords and cookies then travel unencrypted.
- DATA is the folder that it saves in, which has to be on a disk that lasts. After the first start, set DATA_THERE=1, so that it won't start empty if that disk is missing.
- ADMIN_EMAIL and ADMIN_PASSWORD add an admin, and without them nobody is in charge. Use an address that's yours, since its mail can reset the password. If no admin can sign in, a new address adds another.
- SMTP is the mail relay's HOST:PORT, and SMTP_LOGIN is user:password@HOST if it needs a login. MAIL_FROM is the sender's address, and SITE_URL is where a mail's links lead.

### Backups
Back up the data with `out/backup --from FOLDER --to NEW_FOLDER`, and never with cp. A release alone doesn't make out/backup. Once there's a release in out/, `stet deploy docker` adds it, or `stet deploy backup` makes just that. **Both need Stet's extra tools,** which are a separate download (stet-DATE-REV-extra-tools.tar.xz) that you unpack into Stet's own folder. `--verify` needs them too.

### Upgrading from an earlier release
Take a backup first, since a release from before any of these three changes may refuse the data once the new one has used it (`stet doc STORE-MIGRATIONS.back`).

- **Offers that closed untaken** were once saved with no figures. Each keeps those that it shows at the first start after the upgrade, from the price list as it stands then. An offer whose feature was renamed under such a release has the new name.
- **Cash books** are newer than some commissions. A taken one that had already closed keeps its figures, says "Settled outside the app", and takes no entries. One that was on the loom starts with none, so record what has been paid on it, or all of it will seem to be owed.
- **Invitations** were once saved with no sender. Those stay even if their sender is disabled or demoted, so look for "Invited" under People, and withdraw any that you don't want. One that's sent again belongs to whoever did that.

## Finding your way in the code
[AGENTS.md](AGENTS.md) says how to make a change.

- share/ has the sums and the types that the page and the server both use. Start with quote.stet.
- src/ is the server. state.stet has the data, rules/ says how it may change, and access.stet says who may see and do what. closed.stet, privacy.stet and same_price.stet hold only proofs. The tests are here too, and share helpers.tests.
- site/src/ is the page, which starts in app.stet.

The page uses Stet's look, data tables, dialogs, menus, toasts, drafts and icons. It leaves out extra/data_table for a commission's bill, a cash book's entries and a payment's shares, since each is a few lines whose order mustn't change. The board is cards, since each offer leads with its drawing.
