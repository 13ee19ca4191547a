# Notes

## Open questions
- **Should other changes be refused too, if they take away days that advances need?** Only a change of dates is, and it goes by the rate that's saved with it. So an officer who raises the rate or withdraws a closure, cuts the season, and then puts that back can still have the same days paid in two seasons. The record shows each step.

## Rules that must always hold

### Who may see and do what
| Person | Sees | Does |
|-|-|-|
| A visitor | The sign-in form | Joins, or signs in |
| A member | The river and its closures | Changes their password |
| A member whose account an officer has linked to a fisher | Also that fisher's permits, lost days, rice and advances | The same |
| An officer | Everything | Changes the river, closures, the roll, permits and seasons, hands out rice, gives and undoes advances, and invites or disables members |
| An admin | Everything | Also makes officers and admins |

- Only officers change closures. The same goes for the river, the roll, permits, seasons and rice. Only officers give or undo advances.
- A fisher sees only their own permits, lost days, share, advances and balance.
- A fisher isn't shown the stock, or the total of lost days. They do see their own figures before those are final, though in a small cooperative that can give the others' away.
- Anyone with an email address may join, and so see the river and its closures.
- An account belongs to at most one fisher, and a fisher has at most one account.

### The river
- Water never flows in a circle, or into a stretch that doesn't exist.
- A closure or a permit never names a stretch that doesn't exist.
- A fisher may fish a stretch on a day just when they have a permit for it that day, and no closure covers it.
- A closure of everything upstream of a stretch closes that stretch too.

### Lost days and rice
- A day is lost only when the fisher has a permit that day, and every stretch of their permits is closed. A day with no permit isn't lost.
- A day counts as lost once, however many closures or permits cover it. Seasons never overlap, so it earns rice once too.
- Shares are whole kilograms, and add up exactly to the stock whenever anyone lost a day.
- Each share is less than a kilogram from its exact proportion, and someone who lost no day has a share of 0.
- Each share is rounded down, and what's left goes, a kilogram each, to those who lost most by the rounding. In a tie, the lower roll number gets it.
- Someone who lost more days never has a smaller share.
- Shares can't be made final until the season is over. Final shares don't change, and can't be reopened while any is marked as collected.
- Every change to the river, closures, the roll, permits, seasons or rice is recorded under the officer's name, and the record is never edited.

### Advances and balances
- A season's advances and collected balances never come to more than its stock. So its stock can't be set below its advances.
- Whenever anyone lost a day, advances and balances add up exactly to the stock. No balance is negative, and if nobody lost a day, every balance is 0.
- Rice is never asked back. So balances are worked out like this:
  1. Divide the stock by days lost, with the usual rounding and ties.
  2. Set aside everyone whose advances exceed their part. Their balance is 0.
  3. Take those fishers' advances off the stock, and divide what remains among the others in the same way. Repeat until nobody more is set aside.
  4. Each other fisher's balance is their last part less their advances.
- Until the shares are final, a fisher may have now the season's rate times their lost days up to and including today, rounded down, less their advances. That's never below 0 or above their balance. An advance is whole kilograms, from 1 up to that, whatever its day.
- An advance for an earlier day is also at most the rate times their lost days up to and including that day, rounded down, less their advances dated on or before it.
- A change of a season's dates never takes away lost days that a fisher's advances need at its rate. It's refused if it would lower anyone's days lost there, and leave their advances above the new rate times the days that remain.
- No advance is dated after the day on which it was entered.
- An advance's day makes no difference to anyone's share or balance.
- Final shares fix the balances, and no advance can then be given or undone. Advances don't prevent Reopen, and survive it.
- Hand over gives the whole of a final balance, once, to a fisher on the roll whose balance is above 0, and to nobody else.
- A season with an advance can't be deleted, and a fisher with one can't be removed.
- Each advance and each undo is recorded, with the fisher, the season and the kilograms.

### The screens
- How a letter or a space was typed never hides a fisher from their village's list, or from a search for their name.
- No name on the diagram covers another.

## Other rules
- Days and times are Bangladesh's (UTC+6), wherever the reader is. Dates from one day to another include both.
- A fisher needs no account to be on the roll or to get rice.
- Names aren't checked, so officers are shown an account's confirmed address first, and its name after that.
- Fishers, seasons and officers may have the same name as another. So the record also gives a fisher's roll number, a season's dates and an officer's address.
- Villages are the same if they differ only in capitals, in spaces at either end, in the kind or number of spaces between words, or in forms that Unicode counts as the same letter. The Village filter offers each once, under one of its spellings. A fisher's own row and the download have it as it was typed.
- Roll numbers count up from 1, and are never given twice.
- An officer may enter a closure or a permit for days that have passed.
- One officer, acting alone, may change their own rice, or undo a handover. The record shows it.
- Until they're final, shares and balances are estimates. They count the closures still to come, and follow every change to closures, permits and the river's shape, even for days that have passed.
- Final shares ignore such changes. So a closure that's entered late earns rice only if its season is reopened, and the diagram for a past day can then differ from the final count.
- A fisher is shown every season. If they were put on the roll after its shares were final, it has no days and no rice for them.
- A final season can't be edited or deleted until it's reopened.
- A season's advance rate is the kilograms for each day lost, from 0 to 100, with one decimal at most. It's set and recorded with the season's details. It's 0, meaning no advances, by default and in seasons from before there were advances. The sample's Breeding season has 2.
- When a season's dates change, the lost days that remain include those still to come. A refusal names the fisher with the lowest roll number, of those whose advances prevent it.
- A fisher is sent the rate, since their page works out what they may have now.
- An advance is dated the day of its handover, which the officer may set to an earlier one. A day after today, or no day, is refused. If they leave the Day alone, it's the day on which the advance is saved, even if the screen is from before midnight.
- Bangla digits count as 0 to 9 do in an advance's kilograms, in either language.
- Any other amount than is allowed is refused, saying the most for that day.
- Entering an advance doesn't test those of later days again. So 4 kg can be entered for 3 March after all that 5 March allowed, if the fisher may have 4 kg now.
- A fisher's advances are listed by day, earliest first, and within a day in the order entered.
- The record's entry for an advance is timed when it was entered, and also gives the day of the handover if that's earlier.
- An officer can undo a collection that was marked by mistake, or any one advance. That's recorded.
- A handover or an undo is refused if that fisher's advances have changed since the officer saw them, and Make final if anyone's have. An advance that was given and then undone counts as a change.
- Undo and Reopen are refused if the handover or the shares that the officer was looking at have since been replaced by others.
- The sheet and its download have each fisher's advances in all, their balance and, until final, what they may have now. A collected balance stays there, beside the day that it was collected.
- The sheet totals the rice handed out and the rice still in store. It marks whoever has had more than their share, and by how much. That counts a collected balance too, which the rounding can put a kilogram over.
- "Still to collect" lists those who may have some now, and once the shares are final, those with a balance to collect.
- A fisher is shown their share, each advance with its day, their balance until it's collected and, until final, what they may have now. If their advances and balance come to less than their share, they're told by how much and why, and nobody is named. Officers see the same on that fisher's page.
- Withdrawing a closure or a permit removes it as if it had never been. To end one early, an officer changes its last day.
- A river may have several mouths. No two stretches have the same name, ignoring case.
- A stretch can't be removed while another flows into it, or a closure or a permit names it. A fisher can't be removed while they have a permit, or lost days in a final season.
- From 320 pixels up, the diagram shows every name whole, and some of each stretch's water. It grows taller for long names. A wide river may need zooming.
- On a tablet, an officer can reach every screen and Sign out without scrolling sideways.
- An officer's first screen shows the whole river, even if they fish. Their own waters and rice are on their page in the roll.
- Dates are from 2000 to 2099. A season is at most 366 days long, and its stock at most a billion kilograms.
- Only an admin can load the sample, and only while there are no stretches, fishers or seasons.
