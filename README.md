# Days at the Loom

A silk cooperative's commission board. It turns a buyer's offer into a weaver's daily earnings, and suggests simpler designs when the offer falls short.

- **Buyers** design a sari and name a price. If it's too low, they see the lowest price that would do, and each feature that they could leave out instead. Then they watch it being woven.
- **Weavers** see what each offer pays a day after materials, take one, and record their days at the loom.
- **Coordinators** set the daily minimum and the features, appoint weavers, and keep the ledger.

[NOTES.md](NOTES.md) has the rules, and the questions that the brief left open. The app takes no payments.

## Starting it

    ADMIN_EMAIL=you@example.com ADMIN_PASSWORD='a long password' stet run --watch

Open http://127.0.0.1:8081 and sign in. Set the rates, or press "Start from an example list", whose figures are made up. Then invite a weaver under People. Anyone can join as a buyer, and `stet run` prints the mail that it would send. The server also starts with no settings, but then nobody is in charge. Any admin can demote or disable the others.

    stet prove              # proves the claims
    stet test --scripts     # runs the tests, which need Node 22.15 or later and Chromium
    stet accept             # records the stored types, after they change

## What's proved
For every change that the server can make (`State.rules` in src/state.stet):
- A commission is only taken if it pays at least the daily minimum after materials, at the buyer's price and the rates then in force.
- Once it's taken, its weaver, price, features, materials and days never change. So only one weaver ever takes it.
- Only a weaver takes it, in their own name, and never their own order. Only that weaver records the work.
- Only its buyer posts, changes or withdraws an offer. Only a coordinator or an admin cancels one, or changes the price list.
- A commission is never erased, and one that's closed never changes.

For every price and design (share/quote.stet):
- Daily pay is the price less materials, over the days, rounded down.
- The lowest price is enough, no lower one is, and it's never more than a buyer can offer.
- The features suggested for a short offer are exactly those whose removal alone is enough.

And the one function through which a query can open a commission gives it only to its buyer, its weaver, a coordinator or an admin, or to any weaver while it's open (src/access.stet).

## What's only tested
- All that the page shows, including which features the designer passes to those sums.
- That what's allowed does go through, as when a weaver takes a fair offer.
- That a weaver isn't bound to terms that changed after they looked.
- That no other reply gives away a commission's terms or an email address.
- Dates, mail, accounts and roles, and the totals on the loom and the ledger.
- Races, lost replies and crashes, which the tests simulate.
- The limit of ten open offers, and that an offer has only listed features. The server also checks both on every change.

## Finding your way
- share/ has the sums and the types that the page and the server both use. Start with quote.stet.
- src/ is the server, with its tests. state.stet has the data, commission_rules.stet how it may change, and access.stet who may see and do what.
- site/src/ is the page, which starts in app.stet.

The page uses Stet's look, data tables, dialogs, menus, toasts and icons. A commission's bill is a plain table and not extra/data_table, since it's a few fixed lines over a total, with nothing to sort or filter. The board is cards and not a data table, since each offer leads with its drawing.

## Putting it online
Stet's pages are experimental.

For a hosting service, run `stet release --verify --target x86_64-linux-gnu` and then `stet deploy docker`, which adds a Dockerfile and out/backup. Ship everything in out/, and give it these settings. `stet doc DEPLOY BACKUPS` has the rest.
- HOST=0.0.0.0 serves other machines, and PORT is 8080 by default. HOSTS lists the names that people call it by, separated by commas, such as notes.example.com or a router's nas.lan or nas.fritz.box. The server refuses any other, apart from an address or a local name such as localhost.
- STET_BEHIND_PROXY=https says that a proxy in front of it handles TLS. With no proxy, as on a local network, set it to `none`. Passwords and cookies then travel unencrypted.
- DATA is the folder that it saves in, which has to be on a disk that lasts. After the first start, set DATA_THERE=1, so that it won't start empty if that disk is missing. Back it up with `out/backup --from FOLDER --to NEW_FOLDER`, and never with cp.
- ADMIN_EMAIL and ADMIN_PASSWORD add an admin. Use an address that's yours, since its mail can reset the password. If no admin can sign in, a new address adds another.
- SMTP is the mail relay's HOST:PORT, and SMTP_LOGIN is user:password@HOST if it needs a login. MAIL_FROM is the sender's address, and SITE_URL is where a mail's links lead.
