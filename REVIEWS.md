# Reviews

## 9 January 2027, of commit 8830f62
One small bug was found. No rice was lost or miscounted, and nobody saw or changed what isn't theirs.

### Bug
**An advance that's typed in Bangla digits is refused as a wrong amount.**
- Input: Ann has lost 10 days at a rate of 1.5, and has had nothing. Open the season's sheet in Bangla, and press her Advance button. The dialog says "May have ১৫ কেজি now". Type ৭ (7) in Kilograms, and press Hand over.
- Right answer: 7 kg is saved. NOTES.md allows any whole kilograms from 1 to 15, the dialog itself writes its figures in those digits, and the season's stock and rate accept them (১২০ and ১.৫).
- What it did: it saved nothing, and said "Ann may have up to 15 kg now. Enter whole kilograms, at least 1." That doesn't say what's wrong. It's the same in English. Typing 7 works.

### For the owner to decide
NOTES.md or README.md allows each of these, but it could hurt someone. The first three use the ticket's Ann, whose stretch is closed from 1 to 10 March, and whose share is 33 kg.
1. **Rice that was handed over from the boat may never be entered.** This is the open question in NOTES.md, and it can cost more than a delay. Ann signs for 7 kg on 5 March, and takes 15 kg at the desk on 12 March before that's entered. The ticket accepts the 7 kg, but the app says "Ann may have 0 kg for 5 Mar 2027", and her row has no Advance button. Her closure is over, so it's still refused in April. Her final balance is 18 kg, where 11 is due. So she gets 40 kg, and the store is 7 kg short for Bo, with nothing on the sheet to show it.
2. **An advance can be saved with another day than the dialog shows.** A sheet that has had no signal since 5 March still shows that as the Day on 8 March. An officer who is entering 5 March's rice has no reason to touch it, and presses Hand over as the signal returns. It's saved as 8 March with no warning, so it disagrees with the signed paper.
3. **Entering days from the latest back gets round a day's limit.** On 12 March, 7 kg for 5 March, 6 kg for 4 March and 2 kg for 3 March are all accepted, in that order. So Ann has had 15 kg by 5 March, when she had earned 7. Her total stays within what she may have now.
4. **A closure that's entered after anyone has collected earns nothing.** Ann collected all 100 kg, and Bo's closure of 20 days was then accepted. He stayed at 0 days and 0 kg, and Reopen was refused. To count it, every handover has to be undone first, and the sheet then has that rice as still in store.
5. **A fisher's share can give away the stock.** The only fisher who had lost days was sent a share of 100 kg, which was all of it.
6. **One officer can give themselves rice,** with only the record to show it. One linked their own account to a fisher, closed that fisher's stretch for past days, made the shares final and collected the whole stock.

### What was tried
Most of it was on the built server, with the page in Chromium. The cases that need days to pass were scenes.
- **Sums:** 150 random seasons against a separate model, with stocks from 0 to a billion, ties, late closures, and advances at each day's limit and a kilogram over. The page's diagram, verdict and next day to fish matched a model on 246 days, on a river with two mouths.
- **Doing things twice:** double clicks and taps on Hand over, a held Enter key, 16 advances at once, replies lost for 50 seconds, no signal overnight, and a killed server. Each counted once. With "Still to collect" ticked, a second press after more than half a second lands on the next fisher, who has moved up.
- **Strangers:** 14 officers' calls as a fisher and as a visitor, joining with an invited address, inviting someone again, and withdrawing a linked invitation.
- **Odd input:** years from 0 to 9999, a cleared or half-typed Day, numbers with commas, Bangla and blank-looking names, formulas in the download, and browsers in far time zones.
- **Screens:** 11 of the officers', at 12 widths from 320 to 1,040 pixels, in both languages. The top bar always fits. At 1,024 and 1,040, a long name and village push the sheet's buttons past the right edge. At 320, the screens with a day picker are 8 pixels too wide.
- **Size:** with 3,000 fishers, 300 stretches and 500 closures, a year's sheet took 0.7 s and the Closures screen 18 s. With 60 stretches and 120 closures, that screen took 1.3 s.

## 9 January 2027, a second review, of commit 57a8fb8
This one looked where the first didn't. It found three small bugs, all in what the page shows. No rice was lost or miscounted, and nobody saw or changed what isn't theirs. The code is the same as for the first review, so that one's bug still stands.

### Bugs
1. **A search for a fisher's own Bangla name can say "No results".**
   - Input: add a fisher called করিম মিয়া, with য় as the one character U+09DF. On Fishers, or on a season's sheet, search for মিয়া with য় as the two characters U+09AF U+09BC. Unicode counts those as the same letter, and keyboards differ in which they send.
   - Right answer: that fisher is found, since it's the same name, and nobody can see a difference. The app itself refuses a second stretch whose name differs only in that way.
   - What it did: both screens said "No results", as if the fisher weren't on the roll. On the sheet it also failed the other way round. The letter is in common names, such as Mia.
2. **The Village filter splits one village in two, and so leaves out fishers who are owed rice.**
   - Input: add Ann of "Harina", and Bo of "Harina " with a space at the end, as a phone's keyboard leaves after a suggested word. Give each 10 lost days, and make the shares final. On the sheet, choose Harina under Village, tick "Still to collect", and hand over Ann's rice.
   - Right answer: there's one Harina, and Bo is still listed. The space can't be seen, and the app ignores it when it compares stretches' names.
   - What it did: the filter offered "Harina" twice, each with one fisher. With the first chosen, the sheet said "No results" while Bo had 20 kg to collect. নড়িয়া splits in the same way, by how its ড় and য় were typed.
3. **On a phone, long names cover each other on the diagram.**
   - Input: "Arial Khan from Madaripur to Shibchar" flows into "Padma from Mawa ghat to the confluence", which flows into "Meghna from Shatnal to Char Alexander". Each is within the 40 characters allowed. Give a fisher a permit for all three, close the Padma, and open their first screen at 360 or 390 pixels wide.
   - Right answer: each name can be read, since SPEC.md has fishers see on the diagram where they may fish.
   - What it did: each label hid the top of the one below, so the words "Padma" and "Meghna" couldn't be seen, and nor could nearly all of the water. A river this narrow has no zoom. The sentences above the diagram were right, and nothing overlapped at 800 or 1,280 pixels.

### For the owner to decide
NOTES.md allows each of these, but it could hurt someone. The numbers go on from the first review's.

7. **A season that's split after an advance pays the same days twice.** A season of March and April has 200 kg and a rate of 2. Ann loses 1 to 10 April, and Bo loses those days and 1 to 10 March. Ann is advanced 20 kg on 10 April. The season is then cut back to March, and April is added as another, with 100 kg each. Her advance stays in March, where she lost no day, and takes Bo's balance there from 100 kg to 80. April gives her a whole share of 50 kg, and a second advance of 20 kg for 10 April was accepted.
8. **Rice from the boat can't be entered once anyone has collected a balance.** In the ticket's season, Ann signs for 7 kg on 5 March. Before that's entered, the shares are made final and Bo collects. Her advance and Reopen are then both refused, and her balance stays at 33 kg, where 26 is left. Bo's handover has to be undone first, though he has the rice.
9. **Moving a stretch changes who lost days in the past.** Bo's stretch and all upstream were closed for 10 days last June, and he and Chitra, who fishes upstream, had 50 kg each. Making her stretch flow into another took her to 0 days and 0 kg, and Bo to 100 kg. That suits a mistake in the drawing, but not a river that has changed its course. The form for a permit warns that a change reaches past days, and the form for a stretch doesn't.
10. **The record doesn't show who was given power, or who was shut out.** Inviting an officer, making them an admin, and an officer's disabling a member each added nothing to it.

### What was tried
It was all on the built server, with the page in Chromium. No case needed days to pass. Bangla was read as text only.
- **Editing:** two officers in one closure or season, with dates that cross and with the same field changed. Also a closure that's withdrawn while it's being edited, Cancel and open again, a stretch changed and changed back, a permit's stretches chosen by both diagram and boxes, unlinking an account, and Back with a dialog open. Nothing wrong was saved. If a ticked stretch is removed while a permit's dialog is open, Issue is refused and there's no box left to untick.
- **Accounts:** joining with a code that has spaces or capitals, Back after Sign out, Sign out with no signal, and an officer who is demoted or disabled with a sheet open. Also a fisher who then signs in on that screen, two admins who demote each other at once, and a restart with ADMIN_EMAIL naming a disabled admin or a member. Nobody got more than their role allows.
- **The sheet and the roll:** search and pages with 1,100 fishers, roll numbers in Bangla digits, villages with commas and colons, and downloading a season called "2025/26".
- **A weak signal:** pressing Add again and again on a slow line added one fisher, and one season. With no signal, a fisher's waters and the download are out of date, and the screen says that it couldn't be brought up to date.
- **The diagram and the day picker:** 60 stretches on a phone, choosing a stretch while zoomed in, and typing dates a key at a time.
- **The store:** 480 fishers who were added by 16 callers at once got roll numbers and entries in order. The server wouldn't start on a journal that was cut short or emptied, or on a folder that another server was using.
