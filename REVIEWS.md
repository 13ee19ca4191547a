# Reviews

## 9 January 2027, of commit 8830f62
One small bug was found. No rice was lost or miscounted, and nobody saw or changed what isn't theirs.

### Bug
**An advance that's typed in Bangla digits is refused as a wrong amount.**
- Input: Ann has lost 10 days at a rate of 1.5, and has had nothing. Open the season's sheet in Bangla, and press her Advance button. The dialog says "May have ১৫ কেজি now". Type ৭ (7) in Kilograms, and press Hand over.
- Right answer: 7 kg is saved. NOTES.md allows any whole kilograms from 1 to 15, the dialog itself writes its figures in those digits, and the season's stock and rate accept them (১২০ and ১.৫).
- What it did: it saved nothing, and said "Ann may have up to 15 kg now. Enter whole kilograms, at least 1." That doesn't say what's wrong. It's the same in English. Typing 7 works.

### For the owner to decide
NOTES.md or README.md allows each of these, but it could hurt someone. The first three use the ticket's Ann, whose stretch is closed from 1 to 10 March, and whose share is 33 kg.
1. **Rice that was handed over from the boat may never be entered.** This is the open question in NOTES.md, and it can cost more than a delay. Ann signs for 7 kg on 5 March, and takes 15 kg at the desk on 12 March before that's entered. The ticket accepts the 7 kg, but the app says "Ann may have 0 kg for 5 Mar 2027", and her row has no Advance button. Her closure is over, so it's still refused in April. Her final balance is 18 kg, where 11 is due. So she gets 40 kg, and the store is 7 kg short for Bo, with nothing on the sheet to show it.
2. **An advance can be saved with another day than the dialog shows.** A sheet that has had no signal since 5 March still shows that as the Day on 8 March. An officer who is entering 5 March's rice has no reason to touch it, and presses Hand over as the signal returns. It's saved as 8 March with no warning, so it disagrees with the signed paper.
3. **Entering days from the latest back gets round a day's limit.** On 12 March, 7 kg for 5 March, 6 kg for 4 March and 2 kg for 3 March are all accepted, in that order. So Ann has had 15 kg by 5 March, when she had earned 7. Her total stays within what she may have now.
4. **A closure that's entered after anyone has collected earns nothing.** Ann collected all 100 kg, and Bo's closure of 20 days was then accepted. He stayed at 0 days and 0 kg, and Reopen was refused. To count it, every handover has to be undone first, and the sheet then has that rice as still in store.
5. **A fisher's share can give away the stock.** The only fisher who had lost days was sent a share of 100 kg, which was all of it.
6. **One officer can give themselves rice,** with only the record to show it. One linked their own account to a fisher, closed that fisher's stretch for past days, made the shares final and collected the whole stock.

### What was tried
Most of it was on the built server, with the page in Chromium. The cases that need days to pass were scenes.
- **Sums:** 150 random seasons against a separate model, with stocks from 0 to a billion, ties, late closures, and advances at each day's limit and a kilogram over. The page's diagram, verdict and next day to fish matched a model on 246 days, on a river with two mouths.
- **Doing things twice:** double clicks and taps on Hand over, a held Enter key, 16 advances at once, replies lost for 50 seconds, no signal overnight, and a killed server. Each counted once. With "Still to collect" ticked, a second press after more than half a second lands on the next fisher, who has moved up.
- **Strangers:** 14 officers' calls as a fisher and as a visitor, joining with an invited address, inviting someone again, and withdrawing a linked invitation.
- **Odd input:** years from 0 to 9999, a cleared or half-typed Day, numbers with commas, Bangla and blank-looking names, formulas in the download, and browsers in far time zones.
- **Screens:** 11 of the officers', at 12 widths from 320 to 1,040 pixels, in both languages. The top bar always fits. At 1,024 and 1,040, a long name and village push the sheet's buttons past the right edge. At 320, the screens with a day picker are 8 pixels too wide.
- **Size:** with 3,000 fishers, 300 stretches and 500 closures, a year's sheet took 0.7 s and the Closures screen 18 s. With 60 stretches and 120 closures, that screen took 1.3 s.
