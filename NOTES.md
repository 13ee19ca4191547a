# Notes

## Rules that must always hold

### Who may see and do what
| Person | Sees | Does |
|-|-|-|
| A visitor | The sign-in form | Joins, with any email address, or signs in |
| A member | The river and its closures | Changes their password |
| A member whose account an officer has linked to a fisher | Also that fisher's permits, lost days, share, advances and balance, and each season's advance rate | The same |
| An officer | Everything | Changes the river, closures, the roll, permits and seasons, hands out rice, gives and undoes advances, and invites or disables members |
| An admin | Everything | Also makes officers and admins |

- Nobody sees or does more than that table gives them. So a fisher isn't shown the stock, or the total of lost days. They do see their own figures before those are final, though in a small cooperative that can give the others' away.
- An account belongs to at most one fisher, and a fisher has at most one account.
- Every change to the river, closures, the roll, permits, seasons or rice is recorded under the officer's name, and the record is never edited. The entry for an advance, or for undoing one, has the fisher, the season and the kilograms.

### The river
- Water never flows in a circle, or into a stretch that doesn't exist.
- A closure or a permit never names a stretch that doesn't exist. So a stretch can't be removed while another flows into it, or a closure or a permit names it.
- A fisher may fish a stretch on a day just when they have a permit for it that day, and no closure covers it.
- A closure of everything upstream of a stretch closes that stretch too.

### Lost days and shares
- A day is lost only when the fisher has a permit that day, and every stretch of their permits is closed.
- A day counts as lost once, however many closures or permits cover it. Seasons never overlap, so it earns rice once too.
- Shares are whole kilograms, and add up exactly to the stock whenever anyone lost a day.
- Each share is rounded down, and what's left goes, a kilogram each, to those who lost most by the rounding. In a tie, the lower roll number gets it. So each is less than a kilogram from its exact proportion.
- Someone who lost no day has a share of 0, and someone who lost more days never has a smaller share.
- Shares can't be made final until the season is over. Final shares and their balances don't change. Until they're reopened, their season can't be edited or deleted, and no advance can be given or undone.
- Shares can't be reopened while any balance is marked as collected. Advances don't prevent Reopen, and survive it.

### Advances and balances
- A season's advances and collected balances never come to more than its stock. So its stock can't be set below its advances.
- Whenever anyone lost a day, advances and balances add up exactly to the stock. No balance is negative, and if nobody lost a day, every balance is 0.
- Rice is never asked back. So balances are worked out like this:
  1. Divide the stock by days lost, with the usual rounding and ties.
  2. Set aside everyone whose advances exceed their part. Their balance is 0.
  3. Take those fishers' advances off the stock, and divide what remains among the others in the same way. Repeat until nobody more is set aside.
  4. Each other fisher's balance is their last part less their advances.
- Until the shares are final, a fisher may have now the season's rate times their lost days up to and including today, rounded down, less their advances. That's never below 0 or above their balance.
- An advance is whole kilograms, from 1 up to what the fisher may have now. One for an earlier day is also at most the rate times their lost days up to and including that day, rounded down, less their advances dated on or before it. Any other amount is refused, saying the most for that day.
- No advance is dated after the day on which it was entered, and its day makes no difference to anyone's share or balance.
- A change of a season's dates is refused if it would lower anyone's days lost there, and leave their advances above the new rate times the days that remain. Those include the days that are still to come. The refusal names the fisher with the lowest roll number, of those whose advances prevent it.
- Hand over gives the whole of a final balance, once, to a fisher on the roll whose balance is above 0, and to nobody else.
- A season with an advance can't be deleted. A fisher can't be removed while they have an advance, a permit, or lost days in a final season.

### The screens
- How a letter or a space was typed never hides a fisher from their village's list, or from a search for their name. Villages are the same if they differ only in capitals, in spaces at either end, in the kind or number of spaces between words, or in forms that Unicode counts as the same letter. The Village filter offers each once, under one of its spellings, while a fisher's row and the download have it as it was typed.
- No name on the diagram covers another. From 320 pixels up, it shows every name whole and some of each stretch's water, growing taller for long names. A wide river may need zooming.

## Other rules

### Dates, names and limits
- Days and times are Bangladesh's (UTC+6), wherever the reader is. Dates from one day to another include both.
- Dates are from 2000 to 2099. A season is at most 366 days long, and its stock at most a billion kilograms.
- A season's advance rate is the kilograms for each day lost, from 0 to 100, with one decimal at most. It's one of the season's details, and until it's set it's 0, which means no advances.
- A river may have several mouths. No two stretches have the same name, ignoring case.
- Fishers, seasons and officers may have the same name as another. So the record also gives a fisher's roll number, a season's dates and an officer's address.
- An account's name isn't checked, so officers are shown its confirmed address first.
- Roll numbers count up from 1, and are never given twice.

### Changes and corrections
- An officer may enter a closure or a permit for days that have passed. Withdrawing one removes it as if it had never been. To end one early, an officer changes its last day.
- Until they're final, shares and balances are estimates. They count the closures still to come, and follow every change to closures, permits and the river's shape, even for days that have passed.
- Final shares ignore such changes. So a closure that's entered late earns rice only if its season is reopened, and the diagram for a past day can differ from the final count.
- An officer can undo any one advance, or a collection that was marked by mistake. They can do that alone, and can change their own rice too, with only the record to show it.
- An advance, a collection or an undo of either is refused if that fisher's advances have changed since the officer saw them, and Make final if anyone's have. An advance that was given and then undone counts as a change.
- Undo and Reopen are refused if the collection or the shares that the officer was looking at have since been replaced by others.

### Entering an advance
- An advance is dated the day that its rice was handed over, which the officer may set to an earlier one. A blank Day is refused. If they leave the Day alone, it's the day on which the advance is saved, even if the screen is from before midnight.
- Entering an advance doesn't test those of later days again. So 4 kg can be entered for 3 March after all that 5 March allowed, if the fisher may have 4 kg now.
- Bangla digits count as 0 to 9 do in its kilograms, in either language.
- Its entry in the record is timed when it was entered, and also gives its day if that's earlier.

### What's shown
- The sheet and its download have each fisher's advances in all, their balance and, until final, what they may have now. A collected balance stays there, beside the day that it was collected. The download has everyone, whatever the sheet's filters and search.
- The sheet totals the rice handed out and the rice still in store. It marks whoever has had more than their share, and by how much. That counts a collected balance too, which the rounding can put a kilogram over.
- "Still to collect" lists those who may have some now, and once the shares are final, those with a balance to collect.
- A fisher is shown every season. If they were put on the roll after its shares were final, it has no days and no rice for them.
- A fisher is shown their share, each advance with its day, their balance until it's collected and, until final, what they may have now. If their advances and balance come to less than their share, they're told by how much and why, and nobody is named. Officers see the same on that fisher's page.
- A fisher's advances are listed by day, earliest first, and within a day in the order entered.
- An officer's first screen shows the whole river, even if they fish. Their own waters and rice are on their page in the roll.
- On a tablet, an officer can reach every screen and Sign out without scrolling sideways.
