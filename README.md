# River Permits

This is a web app for a Bangladeshi fishing cooperative. When parts of the river are closed, some fishers have nowhere left to fish, and the cooperative makes up for those days with relief rice. The app counts each fisher's lost days, and divides a season's rice in proportion.

Officers draw the river, keep a roll of fishers, issue permits and declare closures. While a ban is on, they can hand out some rice as an *advance*. When the season is over, they make the shares final and hand over each fisher's *balance*, which is what's left for them after the advances. A fisher who signs in sees where they may fish on any day, and their own rice. [NOTES.md](NOTES.md) has the rules.

## Trying it
It's written in Stet, and needs Node 22.15 or later. Run this from the project's folder:

    ADMIN_EMAIL=admin@example.com ADMIN_PASSWORD=a-long-password stet run --watch

1. Open http://127.0.0.1:8081, and sign in with that address and password.
2. Press **Load a sample cooperative**, and then **Load it**. You now see a river of ten stretches, with today's closures. Only an admin can load the sample, and only while there are no stretches, fishers or seasons.
3. Press **Rice**, and then **Hilsa season**, which is over and has 300 kg. Jamal Bepari lost 36 days and the other eleven lost 22 each, so 278 in all. His share is 39 kg. Eight of the others have 24 kg, and the last three on the roll have 23.
4. Press **Make final**, and then **Make them final**.
5. Press **Hand over** in Jamal's row. The sheet now has 39 kg handed out, and 261 kg still in store.

To try an advance, open Breeding season, which is under way and allows 2 kg for each day lost. For a cooperative of your own, start with an empty data folder, and fill in Stretches, Fishers, Closures and Rice in that order. A fisher's permits are on their page in the roll.

The admin makes officers under Fishers, Accounts, and any admin can demote or disable another. A fisher needs no account to be on the roll or to get rice. To see their waters and rice, they join with a code that's mailed to them, which `stet run` prints, and an officer links that account to their name on the roll. To have officers invite everyone instead, set `anyone_may_join` to false in share/joining.stet.

The fishers' screens are also in Bangla. No native speaker has checked that, and it was tested as text but never seen in a Bangla font. The officers' screens, the mail and some rarer messages are only in English.

## For officers: the limits on advances
**An advance for an earlier day is also held to what the fisher may have now,** as well as to what they'd earned by that day. And none can be entered while the shares are final. So enter a boat's list before you hand out more, or make the shares final.

**If a list comes in late and is refused,** put the books right like this. Each step is recorded.
1. Edit the season, and raise its rate until the fisher's lost days so far cover all that they've had.
2. Enter the advance, for the day that it was handed over.
3. Put the rate back at once, since everyone is offered more while it's raised.

Say that Ann has lost 10 days at a rate of 1.5, and has had her 15 kg, when a list shows 7 kg more on 5 March. Raise the rate to 2.2, enter the 7 kg, and go back to 1.5. No rate lets an advance be more than the fisher's balance.

**A season's dates can't be changed so as to take away days that advances need.** The change is refused if it would lower a fisher's days lost there, and leave their advances above the rate times the days that remain. That goes by the rate after the change, and the refusal names the fisher.

**No other change is refused for that reason,** since a mistaken closure has to be withdrawn whatever was advanced. So an officer can withdraw a closure or raise the rate, cut those days from the season, and then put the closure or the rate back. If the days then go in another season, they're paid for twice. The record shows each step.

## What's proved, and what's only tested
`stet prove --thorough` runs the proofs, and `stet test --thorough --scripts` runs the tests. The scripts need Python 3 and Chromium.

### Proved for every input
The proofs cover the server's calls that return, and the rules that it shares with the page. They take the store's word for what its tables hold. They don't show that a valid change is accepted, or that a screen is right.
- **Waters.** A stretch is open to a fisher just when they have a permit for it and no closure covers it. Whether a day is called open, partly closed or lost follows from that, and so does the next day to fish, within the year that's searched. A member is sent the whole river and every closure.
- **Shares.** Until the shares are final, everyone on the roll has one, from just the days that they lost. The shares add up to the stock whenever anyone lost a day, and are rounded as NOTES.md says. The officers' sheet lists everyone once, with their own figures.
- **Balances.** None is negative, and with the advances they add up to the stock whenever anyone lost a day. This relies on two of the checks below: the advances fit in the stock, and their fishers stay on the roll. If nobody has had more than their share, each balance is the share less the advances. How a shortfall is divided is only tested.
- **Advances.** An advance is saved with the amount and the day that were entered, and is never dated after today. Its day moves no estimated share or balance. It's within the balance, and keeps the fisher's advances within what their lost days had earned, both by today and by its own day. That's only proved for the moment that it's entered, since a withdrawn closure, a lower rate or an entry for an earlier day can leave a fisher past those limits. Reading the typed digits is only tested.
- **Dates.** No change of a season's dates takes away days that advances need at its new rate. Which fisher a refusal names is only tested.
- **Final shares.** They're the estimate at a moment after the season has ended, and neither they nor the advances change while they're final. A balance is collected only once, when it's final and above 0, by a fisher on the roll. The shares can't be reopened while any is collected.
- **Changes.** Only officers change the river, closures, the roll, permits, seasons or rice. Each change adds to the record, which is never edited. A closure is only saved for a stretch that exists.
- **Privacy.** A fisher is sent all of their own permits and rice and nobody else's, and someone who isn't on the roll is sent none. The queries in src/privacy.stet tell a fisher nothing of the stock, the roll or other fishers, beyond what their own share and balance do. But a share can give away the stock and the total of lost days, and a short balance shows that others have had more than their shares. The proofs don't cover other queries, how long a reply takes, or whether an officer linked the right account.

The compiler also checks that only the functions listed in src/main.stet can open a saved permit, advance, final share or entry of the record. The stock, the roll and the collections have no such check, so only tests would stop a new query from showing them.

### Checked on every change
These aren't proved, but a change that breaks one isn't saved.
- The river has no circle, and seasons don't overlap.
- A stretch, fisher or season isn't missing while a permit, closure, advance or final lost day needs it.
- No more rice is handed out than the stock.
- No account belongs to two fishers.
- Each entry of the record says who made the change, and when.

A new release doesn't start if the saved rows break any of the first three, or have unsound final shares or collections.

### Only tested
- **The server does what it's asked.** Generated work runs on the server and on a plain model, which have to agree after each step. Other tests cover Undo, roll numbers, who has nowhere to fish, and the wording of refusals and the record.
- **The screens are right.** Tests read back their figures, links, dialogs and download, and try Bangla digits and different spellings. Chromium measures the diagram from 320 pixels up, and the officers' screens on a tablet.
- **People get only what their role allows.** Tests cover signing in and who counts as an officer. They also play scenes with and without a secret, to see that no route gives it away.
- **Mishaps do no harm.** Tests cover screens that are out of date, officers who act at once, lost replies, restarts, and data from before there were advances.
- **A large cooperative works.** With 2,000 fishers, a year's shares take about 60 ms to work out. That's done for each advance, twice for a change of dates, after every save for each screen that shows an estimate, and every 2 seconds for an officer's open sheet.

## Finding your way
- share/ has the rules that both sides use, which are about the river, closures, a fisher's waters and what they may have in advance.
- src/ is the server. Begin with relief.stet, which divides the rice, and balances.stet, which allows for advances. Then read state.stet, rules.stet and access.stet. entitlement.stet and privacy.stet are only for proofs.
- site/ is the page. It uses Stet's data table, tree view, combobox, dialogs and toasts. The diagram is only put in extra/zoomable once it's too wide to read on a phone. A permit's stretches are ticked beside the diagram, and not chosen in a MultiSelect, so that they can all be seen at once.
- [AGENTS.md](AGENTS.md) says what to keep in mind when you change any of it, and where the tests' helpers are.
- After a change to the saved types, run `stet accept`. `stet release` writes a release to out/.

## Putting it online
Stet's pages are experimental, and `stet doc KNOWN.pages` lists their known bugs.

For a hosting service, run `stet release --verify --target x86_64-linux-gnu` and then `stet deploy docker`, which adds a Dockerfile and out/backup. Ship everything in out/, and give it these settings. `stet doc DEPLOY BACKUPS` has the rest.
- HOST=0.0.0.0 serves other machines, and PORT is 8080 by default. HOSTS lists the names that people call it by, separated by commas, such as notes.example.com or a router's nas.lan or nas.fritz.box. The server refuses any other, apart from an address or a local name such as localhost.
- STET_BEHIND_PROXY=https says that a proxy in front of it handles TLS. With no proxy, as on a local network, set it to `none`. Passwords and cookies then travel unencrypted.
- DATA is the folder that it saves in, which has to be on a disk that lasts. After the first start, set DATA_THERE=1, so that it won't start empty if that disk is missing. Back it up with `out/backup --from FOLDER --to NEW_FOLDER`, and never with cp. Take a backup before the first release that has advances, since an earlier one can't open the data after it.
- ADMIN_EMAIL and ADMIN_PASSWORD add an admin. Use an address that's yours, since its mail can reset the password. If no admin can sign in, a new address adds another.
- SMTP is the mail relay's HOST:PORT, and SMTP_LOGIN is user:password@HOST if it needs a login. MAIL_FROM is the sender's address, and SITE_URL is where a mail's links lead.
