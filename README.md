# River Permits

A permit board for a Bangladeshi fishing cooperative. Officers draw the river, keep a roll of fishers, issue permits and declare closures. Each fisher sees a diagram of where they may fish on any day, and their own share of the relief rice, which is divided by the days on which they had nowhere left. While a ban is on, officers can hand out some of it in advance, at the season's rate, and enter it later for the day that it was handed over. When the season is over, they make the shares final and hand over each fisher's balance.

[NOTES.md](NOTES.md) has the rules.

## Starting it
It's written in Stet, and needs Node 22.15 or later.

    ADMIN_EMAIL=you@example.com ADMIN_PASSWORD=… stet run --watch

Open http://127.0.0.1:8081 and sign in. Draw your river, or load the sample cooperative to look around, which only an admin can do, and only while there are no stretches, fishers or seasons. A fisher needs no account to be on the roll or to get rice. The admin makes officers under Fishers, Accounts. A fisher joins with a code that's mailed to them, which `stet run` prints, and an officer then links their account to their name on the roll. To have officers invite everyone instead, set `anyone_may_join` to false in share/joining.stet. Any admin can demote or disable another.

The fishers' screens are also in Bangla. No native speaker has checked that, and it was tested as text but never seen in a Bangla font. The officers' screens, the mail and some rarer messages are only in English.

## For officers: the limits on advances
**An advance for an earlier day is also held to what the fisher may have now,** as well as to what they'd earned by that day. And none can be entered while the shares are final. So enter a boat's list before you hand out more, or make the shares final.

**If a list comes in late and is refused,** put the books right like this. Each step is recorded.
1. Edit the season, and raise its rate until the fisher's lost days so far cover all that they've had.
2. Enter the advance, for the day that it was handed over.
3. Put the rate back at once, since everyone is offered more while it's raised.

Say that Ann has lost 10 days at a rate of 1.5, and has had her 15 kg, when a list shows 7 kg more on 5 March. Raise the rate to 2.2, enter the 7 kg, and go back to 1.5. No rate lets an advance be more than the fisher's balance.

**A season's dates can't be changed so as to take away days that advances need.** The change is refused if it would lower a fisher's days lost there, and leave their advances above the rate times the days that remain. That goes by the rate after the change, and the refusal names the fisher.

**No other change is refused for that reason,** since a mistaken closure has to be withdrawn whatever was advanced. So an officer can withdraw a closure or raise the rate, cut those days from the season, and then put the closure or the rate back. If the days then go in another season, they're paid for twice. The record shows each step.

## What's proved
`stet prove` shows these for every input. The proofs are about the server's calls that return, and the rules that the page shares with it. They take the store's word for what its tables hold. That a valid change is accepted, and that the screens show the right thing, are only tested.
- **Where one may fish.** A stretch is open to a fisher just when they have a permit for it that day and no closure covers it. An upstream closure covers its stretch and all those whose water reaches it, and no other stretch. A day is called all open, partly closed, lost or without a permit just when the fisher's stretches say so. "Next day to fish" is the first with an open stretch, in the year that's searched. A member is sent the whole river and every closure.
- **Lost days.** Until the shares are final, a fisher's lost days are just those of the season on which they had a permit and all their stretches were closed, each counted once. Everyone on the roll then has one share, and nobody else has any.
- **Shares.** They're whole kilograms, each less than 1 kg from its exact proportion, and they add up to the stock whenever anyone lost a day. Someone who lost no day gets nothing, and someone who lost more days never gets less. A spare kilogram goes to whoever lost most by the rounding, and in a tie to the lower roll number. The officers' sheet has everyone on the roll once, each with their own days, share, advances, balance and collection.
- **Balances.** Advances and balances together never come to more than the stock, and add up to it exactly whenever anyone lost a day. That relies on the advances alone fitting in the stock, and on their fishers staying on the roll, which are checked on every change and not proved. No balance is negative. It's 0 for someone who lost no day, or whose advances exceed their share. If nobody's do, each balance is the share less the advances. How a shortfall is divided among the others is only tested.
- **Giving an advance** adds the kilograms that were entered to that fisher's advances. Reading the typed digits as a number is only tested. The amount is at least 1, and within the three limits below. The formula for the most that they may have, now or for an earlier day, gives the most that those allow. The limits are only proved for the moment that it's entered. A withdrawn closure, a lower rate or another entry for an earlier day can leave a fisher past them.
  - It's no more than their balance.
  - All their advances come to no more than the rate times their lost days up to today.
  - Those dated up to its day come to no more than the rate times their lost days up to that day.
- **An advance's day.** It's saved with the day that was chosen, or else today's, and the fisher's advances are then in order of day. No advance is dated after the day on which it's entered, in Bangladesh. How advances are dated makes no difference to anyone's estimated share or balance.
- **A season's dates,** whichever call changes them. Anyone who is left with fewer lost days there has advances of no more than the new rate times the days that remain. That a refusal names the right fisher, and that other changes are accepted, are only tested.
- **Changes,** whichever call makes them. Only officers change closures, the river, the roll, permits, seasons, advances or rice. Each such change adds to the record, and no entry is edited or removed. A closure is only saved for a stretch that exists.
- **Final shares,** whichever call saves them. They and their balances are the estimate at the moment that they're made final, which can't be before the season's last day has ended in Bangladesh. They're never edited, and can't be reopened while any is marked as collected. No advance is given or undone while they're final. A balance is marked as collected only if it's final, is above 0 and isn't marked already, and its fisher is on the roll.
- **A fisher's own.** A member is sent all the permits of the fisher whose account it is, and a statement for every season, with that fisher's lost days, share, advances and balance. They're sent nobody else's, and someone who isn't on the roll is sent none.
- **What's hidden.** A fisher's statements tell them nothing of the stock, the roll, or another's permits, rice, advances or collection, beyond what their own share and balance do. But a share moves when others lose days, and can give away the stock and the total of lost days. A balance that falls short shows that others have had more than their shares. The river, the closures and a member's own name tell them nothing of those things at all. This is proved of the replies and refusals of just those queries, which src/privacy.stet lists, and not of how long a reply takes.

The compiler also checks that only the functions listed in src/main.stet can open a saved permit, advance, final share or entry of the record. The stock, the roll and the collections have no such check, so if a query is added later, only the tests below guard them.

## What's checked on every change
A change that would break one of these isn't saved.
- The river has no circle, no permit names a stretch or a fisher that's missing, and seasons don't overlap.
- A stretch that a closure or a permit names isn't removed, and nor is a fisher who has a permit or lost days in a final season.
- A season's advances and collected balances come to no more than its stock.
- Every advance's season and fisher exist, and neither is removed while it stands.
- No account belongs to two fishers.
- An entry of the record says which officer made the change, and when.

A new release also tests the rows that earlier ones saved, for the first of those, for the two about advances, and for sound final shares and collections, and doesn't start if any fails.

## What's only tested
- That the screens show the server's answers, and give the proved functions the right rows. Nothing about the page is proved, including that its links work.
- That an officer's valid change is accepted and saves what they asked for, and that every proper river is accepted. Generated work is run on the server and on a plain model, which have to agree after each step.
- That balances follow the four steps in NOTES.md when someone has had more than their share. They're compared with a plain model.
- That the sheet gives the formula for "may have now" the right figures, its totals and marks, and what a fisher is told they're short.
- That Undo removes just the advance that was chosen, and that no other change alters anyone's advances.
- That the dialog sends the right day, that a refusal says the most for that day, and that one day's advances stay in the order entered.
- That Bangla digits count as 0 to 9 do in an advance.
- That the Village filter and the search find a fisher however the letters and spaces were typed. Generated spellings are tried on the roll and the sheet.
- That no name on the diagram is covered or cut off, and that each stretch shows some water. Generated rivers and names are measured in Chromium, at 320, 360, 390 and 900 pixels.
- That an officer's bar and screens fit a tablet, at six widths from 700 to 1,024 pixels.
- That data from before there were advances still opens, on the built server.
- Signing in, who counts as an officer, and that a member can't call what's only for officers.
- That no route at all tells a fisher, a member who isn't on the roll or a visitor of another's permits, rice, advances or collection, or of the stock or the roll. Each scene is played with and without the secret.
- That roll numbers are never given twice, who is listed as having nowhere to fish, and that the record's entries say the right things and tell namesakes apart.
- That officers are shown an account's confirmed address before its name. The proofs take it on trust that the right account was linked.
- Screens that are out of date, officers who act at once, lost replies and restarts. That includes Undo and Reopen taking back only what the officer saw, and refusing a handover or Make final from a screen that has missed an advance.
- A cooperative of 2,000 fishers, on the built server. Working out a year's shares for it takes about 60 ms, and is done afresh for each advance, twice for a change of a season's dates, and for each screen that shows an estimate, after every save. An officer's open sheet is also worked out every 2 seconds, since it depends on the day. In one trial, 200 such calls at once took 1.6 s in all.

To run them all, use `stet prove --thorough` and `stet test --thorough --scripts`. The scripts need Python 3 and Chromium.

## Finding your way
- share/ has the rules that both sides use: the river, closures, a fisher's waters, and what they may have in advance.
- src/ is the server. Begin with relief.stet, which divides the rice, and balances.stet, which allows for advances. Then read state.stet, rules.stet and access.stet. entitlement.stet and privacy.stet are only for proofs.
- site/ is the page. It uses Stet's data table, tree view, combobox, dialogs and toasts. The diagram is only put in extra/zoomable once it's too wide to read on a phone. A permit's stretches are ticked beside the diagram, and not chosen in a MultiSelect, so that they can all be seen at once.
- After a change to the saved types, run `stet accept`. `stet release` writes a release to out/.

## Putting it online
Stet's pages are experimental, and `stet doc KNOWN.pages` lists their known bugs.

For a hosting service, run `stet release --verify --target x86_64-linux-gnu` and then `stet deploy docker`, which adds a Dockerfile and out/backup. Ship everything in out/, and give it these settings. `stet doc DEPLOY BACKUPS` has the rest.
- HOST=0.0.0.0 serves other machines, and PORT is 8080 by default. HOSTS lists the names that people call it by, separated by commas, such as notes.example.com or a router's nas.lan or nas.fritz.box. The server refuses any other, apart from an address or a local name such as localhost.
- STET_BEHIND_PROXY=https says that a proxy in front of it handles TLS. With no proxy, as on a local network, set it to `none`. Passwords and cookies then travel unencrypted.
- DATA is the folder that it saves in, which has to be on a disk that lasts. After the first start, set DATA_THERE=1, so that it won't start empty if that disk is missing. Back it up with `out/backup --from FOLDER --to NEW_FOLDER`, and never with cp. Take a backup before the first release that has advances, since an earlier one can't open the data after it.
- ADMIN_EMAIL and ADMIN_PASSWORD add an admin. Use an address that's yours, since its mail can reset the password. If no admin can sign in, a new address adds another.
- SMTP is the mail relay's HOST:PORT, and SMTP_LOGIN is user:password@HOST if it needs a login. MAIL_FROM is the sender's address, and SITE_URL is where a mail's links lead.
