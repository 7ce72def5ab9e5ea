# Sell or Buy Us Out

A web app for a gallery that looks after jointly owned artworks. The director records each work's owners and enters any outside offer. The owners vote by their shares, and if more than half are for selling, the keepers may pledge to take over the sellers' shares at the offered price. Everyone sees what they'd get or pay, and how many shares are still uncovered. The director records the outcome, and each owner gets a statement. The app moves no money.

NOTES.md has the rules, and the questions that the brief left open.

## Starting it

    ADMIN_EMAIL=you@example.com ADMIN_PASSWORD=a-long-password stet run --watch

Open http://127.0.0.1:8081 and sign in with those, as the director. Invite some collectors under People, and add an artwork. `stet run` prints the mail that it would send, with each invitation's link. It starts with no settings too, but then nobody is the director.

    stet prove              # proves the claims
    stet test --scripts     # runs the tests, which need Node 22.15 or later, Chromium and Python 3

## What's proved
For every mutation, including any that's added later. These are also checked each time that a change is saved:
- An artwork's total number of shares never changes. Shares move only by a buyout or a recorded transfer.
- A sale is recorded only if more than half the shares voted for it, the keepers didn't cover them all, and their time is up or they've all passed.
- Once voting has ended with more than half for selling, the only other outcome is a buyout that covers every share being sold. That gives each keeper just what they pledged for.
- Only an owner changes their vote or pledge, and only during its stage. Only a director changes anything else about an artwork.
- An offer's terms don't change, and a closed offer is never edited or removed.

For the functions that decide:
- Pledges never add up to more than the shares on sale. A keeper's pledge is accepted whenever it fits, and a decided outcome is accepted for recording. That the mutations then save those is only tested.
- The owners' proceeds add up to the price, and each is less than a cent from exact. In a full buyout, the keepers' costs add up to the sellers' proceeds, and a keeper with no pledge pays nothing. That each keeper's cost is in proportion to their pledge is only tested.
- Apart from the rules and the index of owners, only two functions can look inside a saved artwork. One opens it for a director or a current owner, and the other gives someone the closed offers that they took part in.

The proofs trust Stet's store, and that changes are saved one at a time.

## What's only tested
Keepers who pledge at the same moment, stale screens, lost replies, restarts and the limits on deadlines. That strangers and former owners learn nothing from any route, and who may see a picture. The mail, the accounts, and every figure on the screens, since nothing about the page is proved. test/largest.py takes 50 owners and a million shares through a buyout on the built server.

## Worth knowing
- Directors are trusted with the register. One can transfer anyone's shares between offers, which shows in the artwork's history, and can disable any account or demote another director.
- A picture is kept as it was uploaded, so remove any location from a photo first.

## Reading the code
- src/model/ has the rules of an offer, as plain functions. Start with offer.stet. src/state.stet has what's saved, and src/access.stet says who may see it. The other files in src/ export what the page calls.
- site/src/ is the page, which starts in app.stet. It uses Stet's look, data_table, zoomable, uploads, dialog, combobox, menus, toasts, tooltips and relative_time. It leaves out tabs, since an offer reads best as one page, and shortcuts, since no task here is repeated often.

## Putting it online
Stet's pages are experimental.

For a hosting service, run `stet release --verify --target x86_64-linux-gnu` and then `stet deploy docker`, which adds a Dockerfile and out/backup. Ship everything in out/, and give it these settings. `stet doc DEPLOY BACKUPS` has the rest.
- HOST=0.0.0.0 serves other machines, and PORT is 8080 by default. HOSTS lists the names that people call it by, separated by commas, such as notes.example.com or a router's nas.lan or nas.fritz.box. The server refuses any other, apart from an address or a local name such as localhost.
- STET_BEHIND_PROXY=https says that a proxy in front of it handles TLS. With no proxy, as on a local network, set it to `none`. Passwords and cookies then travel unencrypted.
- DATA is the folder that it saves in, which has to be on a disk that lasts. After the first start, set DATA_THERE=1, so that it won't start empty if that disk is missing. Back it up with `out/backup --from FOLDER --to NEW_FOLDER`, and never with cp.
- ADMIN_EMAIL and ADMIN_PASSWORD add a director. Use an address that's yours, since its mail can reset the password. If no director can sign in, a new address adds another.
- SMTP is the mail relay's HOST:PORT, and SMTP_LOGIN is user:password@HOST if it needs a login. MAIL_FROM is the sender's address, and SITE_URL is where a mail's links lead.
