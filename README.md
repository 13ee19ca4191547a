# River Permits

A permit board for a Bangladeshi fishing cooperative. Officers draw the river, keep a roll of fishers, issue permits and declare closures. Each fisher sees a diagram of where they may fish on any day, and their own share of the relief rice, which is divided by the days on which they had nowhere left. When a season is over, officers make the shares final and mark them as they're handed out.

[NOTES.md](NOTES.md) has the rules, and the questions that the brief left open.

## Starting it
It's written in Stet, and needs Node 22.15 or later.

    ADMIN_EMAIL=you@example.com ADMIN_PASSWORD=… stet run --watch

Open http://127.0.0.1:8081 and sign in. Draw your river, or load the sample cooperative to look around. The admin makes officers under Fishers, Accounts. A fisher joins with a code that's mailed to them, which `stet run` prints, and an officer then links their account to their name on the roll. Any admin can demote or disable another.

The fishers' screens are also in Bangla. No native speaker has checked that, and it was tested as text but never seen in a Bangla font. The officers' screens, the mail and some rarer messages are only in English.

## What's proved
`stet prove` shows these for every input.
- **Where one may fish.** A stretch is open to a fisher just when they have a permit for it that day and no closure covers it. An upstream closure covers its stretch and all those whose water reaches it, and no other stretch.
- **Lost days.** Given the river, the closures and the permits, a fisher's lost days are just those of the season on which they had a permit and all their stretches were closed, each counted once.
- **Shares.** They're whole kilograms, each less than 1 kg from its exact proportion, and they add up to the stock whenever anyone lost a day. Someone who lost no day gets nothing.
- **Changes,** whichever call makes them. Only officers change closures, the river, the roll, permits, seasons or rice. Each such change adds to the record, and no entry is edited or removed. Shares aren't made final before their season is over. Final shares aren't edited, or reopened while any is marked as collected. A share is marked only if it's final and isn't marked already.
- **Whose share.** The function that finds a caller's own share only returns that of the fisher whose account it is. The compiler also checks that only the functions listed in src/main.stet can open a saved permit, final share or entry of the record.

## What's checked on every change
The river has no circle, no closure or permit names a stretch or a fisher that's missing, seasons don't overlap, and final shares add up to their season's stock. A change that would break one of these isn't saved.

## What's only tested
- That the saved rows are passed to the proved functions properly, and that the screens show their answers. Nothing about the page is proved.
- That no reply tells a fisher of another's permits or rice, or of the stock. A fisher's own share does depend on the total, so it moves when others lose days.
- Who gets the spare kilograms, and that more lost days never mean less rice.
- That a season ends at midnight in Bangladesh after its last day, and that the record's entries say the right things.
- Screens that are out of date, officers who act at once, lost replies and restarts.
- A cooperative of 2,000 fishers, on the built server. Working out a year's shares for it takes about 80 ms, and is done afresh for each screen that shows an estimate.

To run them all, use `stet prove --thorough` and `stet test --thorough --scripts`. The scripts need Python 3 and Chromium.

## Finding your way
- share/ has the rules that both sides use: the river, closures, and a fisher's waters.
- src/ is the server. Begin with relief.stet, which divides the rice, and then state.stet, rules.stet and access.stet.
- site/ is the page. It uses Stet's data table, tree view, combobox, dialogs and toasts. The diagram is only put in extra/zoomable once it's too wide to read on a phone. A permit's stretches are ticked beside the diagram, and not chosen in a MultiSelect, so that they can all be seen at once.
- After a change to the saved types, run `stet accept`. `stet release` writes a release to out/.

## Putting it online
Stet's pages are experimental, and `stet doc KNOWN.pages` lists their known bugs.

For a hosting service, run `stet release --verify --target x86_64-linux-gnu` and then `stet deploy docker`, which adds a Dockerfile and out/backup. Ship everything in out/, and give it these settings. `stet doc DEPLOY BACKUPS` has the rest.
- HOST=0.0.0.0 serves other machines, and PORT is 8080 by default. HOSTS lists the names that people call it by, separated by commas, such as notes.example.com or a router's nas.lan or nas.fritz.box. The server refuses any other, apart from an address or a local name such as localhost.
- STET_BEHIND_PROXY=https says that a proxy in front of it handles TLS. With no proxy, as on a local network, set it to `none`. Passwords and cookies then travel unencrypted.
- DATA is the folder that it saves in, which has to be on a disk that lasts. After the first start, set DATA_THERE=1, so that it won't start empty if that disk is missing. Back it up with `out/backup --from FOLDER --to NEW_FOLDER`, and never with cp.
- ADMIN_EMAIL and ADMIN_PASSWORD add an admin. Use an address that's yours, since its mail can reset the password. If no admin can sign in, a new address adds another.
- SMTP is the mail relay's HOST:PORT, and SMTP_LOGIN is user:password@HOST if it needs a login. MAIL_FROM is the sender's address, and SITE_URL is where a mail's links lead.
