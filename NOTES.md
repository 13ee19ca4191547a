# Notes

## Open questions
The brief leaves these open. Each says what the app does until the owner decides otherwise.

1. **Does "everything upstream of a stretch" close that stretch too?** Yes. To leave it open, close each stretch that flows into it.
2. **Is a day with no permit a lost day?** No. Otherwise someone with no waters at all would get the most rice.
3. **Who gets a kilogram that can't be split?** Each share is rounded down, and what's left goes, a kilogram each, to those who lost most by the rounding. In a tie, the lower roll number gets it. So two fishers who lost the same days can differ by 1 kg.
4. **May a fisher see the size of the stock?** No, and nor the total of lost days. In a small cooperative, those would give away the others' shares. But a fisher who watches their estimate can sometimes work them out. While they alone have lost days, it's the whole stock, and if it then falls from 100 kg to 60, the others have 40. To stop that, fishers would have to see only their days until the shares are final.
5. **May an officer enter a closure or a permit for days that have passed?** Yes, since news of a ban can reach the office late. It moves rice between fishers, so each such change is recorded under the officer's name.
6. **May one officer, acting alone, change their own rice, or undo a handover?** Yes. So one officer can undo every handover, reopen the shares, give themselves a backdated permit and collect on it, and rice that has already gone then shows as still to collect. Only the record shows that. The alternative is to have a second officer agree.
7. **May a stranger see the river and its closures?** Yes, since anyone with an email address can join. To have officers invite everyone, set `anyone_may_join` to false in share/joining.stet.

## Rules that must always hold

### Who may see and do what
| Person | Sees | Does |
|-|-|-|
| A visitor | The sign-in form | Joins, or signs in |
| A member | The river and its closures | Changes their password |
| A member whose account an officer has linked to a fisher | Also that fisher's permits, lost days and rice | The same |
| An officer | Everything | Changes the river, closures, the roll, permits and seasons, hands out rice, and invites or disables members |
| An admin | Everything | Also makes officers and admins |

- Only officers change closures. The same goes for the river, the roll, permits, seasons and rice.
- A fisher sees only their own permits, lost days and share.
- An account belongs to at most one fisher, and a fisher has at most one account.

### The river
- Water never flows in a circle, or into a stretch that doesn't exist.
- A closure or a permit never names a stretch that doesn't exist.
- A fisher may fish a stretch on a day just when they have a permit for it that day, and no closure covers it.

### Lost days and rice
- A day is lost only when the fisher has a permit that day, and every stretch of their permits is closed.
- A day counts as lost once, however many closures or permits cover it. Seasons never overlap, so it earns rice once too.
- Shares are whole kilograms, and add up exactly to the stock whenever anyone lost a day.
- Each share is less than a kilogram from its exact proportion, and someone who lost no day gets no rice.
- Someone who lost more days never gets less rice.
- Shares can't be made final until the season is over. Final shares don't change, and can't be reopened while any is marked as collected.
- Rice is only handed to a fisher on the roll who has some in that season's final shares. A share that's marked as collected can't be handed out again.
- Every change to the river, closures, the roll, permits, seasons or rice is recorded under the officer's name, and the record is never edited.

## Other rules
- Days and times are Bangladesh's (UTC+6), wherever the reader is. Dates from one day to another include both.
- A fisher needs no account to be on the roll or to get rice.
- Names aren't checked, so officers are shown an account's confirmed address first, and its name after that.
- Fishers, seasons and officers may have the same name as another. So the record also gives a fisher's roll number, a season's dates and an officer's address.
- Roll numbers count up from 1, and are never given twice.
- Until they're final, shares are estimates. They count the closures still to come, and follow every change to closures, permits and the river's shape, even for days that have passed.
- Final shares ignore such changes. So a closure that's entered late earns rice only if its season is reopened, and the diagram for a past day can then differ from the final count.
- A fisher is shown every season. If they were put on the roll after its shares were final, it has no days and no rice for them.
- A final season can't be edited or deleted until it's reopened.
- An officer can undo a collection that was marked by mistake. That's recorded.
- Undo and Reopen are refused if the handover or the shares that the officer was looking at have since been replaced by others.
- Withdrawing a closure or a permit removes it as if it had never been. To end one early, an officer changes its last day.
- A river may have several mouths. No two stretches have the same name, ignoring case.
- A stretch can't be removed while another flows into it, or a closure or a permit names it. A fisher can't be removed while they have a permit, or lost days in a final season.
- An officer's first screen shows the whole river, even if they fish. Their own waters and rice are on their page in the roll.
- Dates are from 2000 to 2099. A season is at most 366 days long, and its stock at most a billion kilograms.
- Only an admin can load the sample, and only while there are no stretches, fishers or seasons.
