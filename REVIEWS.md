# Reviews

## 2027-01-08, of 416c801
I called the package from a separate program. I tried the README's example and the demo, 30 odd spellings of numbers, odd text in groups and ids, resent, trimmed, backdated and rejected batches, the edges of the floors, about 40 kinds of healthy feed for 1,000 or 2,000 nights each, and 3,000 random changes of mix. I saved and read back histories, one of them 1.2 GB, and tried one that was cut short and one without sums by value. I saw no panic, no lost data and no wrong count. All five bugs are in the statistics.

Every case has the default options and 12 accepted batches of one period, unless it says otherwise.

### Bugs, worst first
**1. Two wild rows make a batch normal, though every amount is 100 times too large.**
- Input: `region` is a group and `amount` a number. Each batch has 1,000 "north" rows and 1,000 "south" rows, half at 19 and half at 21. One of the twelve also has a north row at 999999. Tonight's are at 1900 and 2100, and each region has one more row, at 999999.
- Right answer: unusual, with a shift within both groups. That's the answer without the two rows. NOTES.md says that a few wild values aren't a shift, but here all of the others have moved.
- It said: normal, with no findings. So it did when every baseline batch had the two wild rows. Large orders do it too: with 5000 for 999999, a rise of 50% is normal.

**2. Half of a healthy feed's nights are unusual, if its orders have several lines.**
- Input: `store` is a group, and the only field. Each night has 200 orders, each at one of 50 stores at random, and each order is three rows. That's the README's feed of small stores, with a row for each line. Every night is accepted.
- Right answer: about 1% of nights raise an alarm, by rule 8. With one row for each order, 1.2% did.
- It said: unusual on 45% of 2,000 nights, as in `store "s22" has vanished: it was in 12 of 12 earlier batches, typically in 10.5 of their rows`. With one to five lines it was 44%. With 100 stores and five lines it was 88%, or 99% with a window of 6.

**3. A change of mix is blamed on the values, if small stores with two prices get busy.**
- Input: `store` is a group and `amount` a number. Each night has 150 rows, each at one of 100 stores at random. Every amount is 10 or 20 by the toss of a coin, tonight too. Tonight, 20 of the stores have 20 more rows each.
- Right answer: no shift within groups, by rule 7, since the prices are drawn just as before. An odd volume and odd categories are fair.
- It said: a shift whose cause is `within_groups`, in 526 of 1,000 trials, as in `its values shifted within groups; "s6" averages 15.91 in 22 rows, where 8.15 to 11.85 is usual`. Without the extra rows that never happened, and with amounts spread evenly from 10 to 20 it happened once.
- Without chance: "main" has 200 rows every night, half at 19 and half at 21. "kiosk" has one row at 10 on seven nights, and 10, 20, 20 and 20 on five. Tonight it has just those 27 values. The cause was `both`, with `"kiosk" averages 15.555555555555555 in 27 rows, where 10 to 10 is usual`.

**4. Every store's prices change, and that's called only apparent, or normal.**
- Input: `store` is a group and `amount` a number. Each batch has four rows for each of 100 stores. Half of a store's rows are at its price, and half at 1 more. The price is 20 in 50 stores and 100 in the rest. Tonight the cheap stores have six rows each and a price of 30, and the dear ones have two rows each and a price of 70.
- Right answer: any cause but `mix`. Rule 7 says that a real shift isn't excused as a change of mix, and every price has risen by 50% or fallen by 30%. The rule's limit of a quarter is only met because the rises and falls cancel.
- It said: `it only appears to have shifted, because the mix of groups changed`, with a `within` of about 0. With four rows each as before, and the prices 20 and 100 swapped, it said normal. NOTES.md does say that small groups are judged together, but not that this can follow.

**5. A feed with many numbers raises more false alarms than rule 8 allows.**
- Input: each night has 50 rows in each of four groups, and 20 numbers. Each number's level for the night is 50, with a normal deviation of 5%, and its rows deviate from that by 20%. Every night is accepted.
- Right answer: under 1% of nights raise an alarm, or up to 3% with a window of 6. With one such number, it was 0.05% and 1%. README.md doesn't say that its rates are for a few fields.
- It said: unusual on 5% of 2,000 nights, or 18% with a window of 6. With 50 numbers it was 11% and 37%.

### For the owner to decide
These may be deliberate, but could hurt a user. README.md or NOTES.md names these gaps, and each case was normal:
- Last night's file, sent again with one row missing from each group, or with its orders' leading zeros gone, or after a field is dropped from the schema. So was a file that's pieced together from halves of two earlier nights' groups.
- A copy of a rejected batch, a copy that's dated before its original, and a second delivery under the same id, which `accept` takes again too. A caller that loads whatever is normal would load it twice.
- Any copy at all, even of the oldest batch, once two baseline batches were copies.
- A trimmed copy of a batch that has no sums by value. That's the open question in NOTES.md.
- Ten repeats in 210 rows, once one baseline batch has had one.
- A batch of 1 row, in a feed of 400 to 4,000 that once had 39. Without that night, 100 rows still pass.

They don't spell these out:
- Last night's file with every key blank is normal, unless the key is also watched.
- With two fields in `groups`, half of their combinations can be missing and the batch normal, if each field's own counts are as usual.
- Only a number is compared within groups. Swapping "USD" and "GBP" between two regions of one size is normal. When one region is busy, its currency is an odd category, with no word that the mix explains it. SPEC.md asks that of "a field".
- A text that always varied is normal with "N/A" in 1,999 of 2,000 rows. So is one that's frozen throughout just one region.
- With no `groups`, a shift's sentence says "there's too little history of its groups to say why", though no history would help.
- README.md's times for finding copies are for the default window. With 10,000 copied groups and 365 batches, `judge` took 5 seconds, but 27 with a window of 90, and 60 with one of 365.

## 2027-01-08, of 176972f
This is a second review, again through a separate caller. The first looked hardest at false alarms, causes and copies, so I looked for damaged batches that pass, above all after an uneven baseline. I also tried dates from the year 0 to 9999, the extremes of `Moment` and of the options, a saved history that jq, Node or Python had rewritten, and numbers of a million digits. I judged 24,000 random batches of extreme and tied values, and checked that their usual ranges of counts leave out the counts reported. I timed 20,000 groups, 20,000 columns, 200,000 new categories a night and a history of 50,000 batches, and no call took over 5 seconds. I saw no panic, no lost data and no wrong count.

Every case has the default options and 12 accepted batches of one period. In each of the five bugs, the answer was **normal, with no findings**. Each follows from the finer rules in README.md and NOTES.md, but I don't think that an owner could want it.

### Bugs, worst first
**1. A batch with every record in it twice is normal, though it has a key.**
- Input: the key is `order`, `region` is a group and `amount` a number. The batches have 1,600, 2,000 and 2,400 rows by turns. In every second batch 3% of the rows are repeats, and the others have none. Tonight has 2,000 fresh orders, each in two rows.
- Right answer: unusual, with 2,000 repeats in 4,000 rows, where no batch had more than 72. That's what a key is for, and it's the answer if all twelve had 3%.
- With 2,000 rows in every batch, 500 orders that are each sent four times are normal too. With 200 orders sent ten times, it said `1800 repeats in 2000 rows, where 0 to 1594 is usual`, though no batch had more than 60.
- By chance: about 1,000 rows a night, give or take 20%, with 1 to 5% repeats on a random 70% of nights. A doubled file was normal in 56 of 300 trials.

**2. Every amount is 100 times too small, and the batch is normal.**
- Input: `region` is a group and `amount` a number. Each batch has 1,000 "north" rows and 1,000 "south" rows. In the first six, half are at 19 and half at 21. Then prices rise, and the last six are at 25 and 27. Tonight's are at 0.25 and 0.27.
- Right answer: unusual, with a shift within both groups. No amount was ever under 19, and now none is over 0.27. That's the answer a night earlier or later, with five or seven batches at the new prices.
- It's also normal if every amount but one is 0. So is a hundredth of the next price, after a steady rise from 39 to 61 in steps of 2, with each row 1 above or below that.
- By chance: it was normal in 57 of 100 trials with 2,000 rows whose level wanders by 20% a night. With 60 lognormal amounts (σ = 1.2) it was 70 of 100, though README.md says that small or skewed batches show large shifts. Amounts 100 times too large were found every time.
- A ledger hides it with no noise at all. Each batch has ten credits and ten debits of each amount from 1 to 100. Tonight's are from 0.01 to 1.

**3. Half of the regions are missing and the batch is normal, after one blank night.**
- Input: `region` is a group, and the only field. "north" and "south" always have 500 rows each. "east" and "west" each have 200, 500 and 900 by turns. But in the fifth batch, all 2,000 regions are blank. Tonight has only north's and south's 1,000 rows.
- Right answer: unusual, since east and west have vanished. That's SPEC.md's own example, and the answer without the blank night. Rule 6 only covers five categories or more, but the smaller losses that README.md says may pass are of rare categories, and these never had under 200 rows.
- It's also normal if the fifth batch lacked east and west, and wasn't blank.
- By chance: eight regions have about 250 rows each, and each wanders by 40% a night. Losing four was normal in 173 of 300 trials with a blank night, and in none without. At 30% it was 27 of 300.

**4. One group's amounts are all 100 times too large, and the batch is normal.**
- Input: `country` is a group and `amount` a number. In every batch, "US" has 90 rows at 10 and 10 at 200, and "JP" has 900 at 1500 and 100 at 30000. Tonight the US rows are in cents, at 1000 and 20000.
- Right answer: unusual, with a shift within "US". It has 100 values, and its mean was exactly 29 in all twelve batches and is now 2,900. With 20 in place of 200, the shift is found.
- This is like the first review's bug 1, but it needs no wild row, tonight or before.
- By chance: with lognormal amounts (σ = 1.2) around 20 dollars and 3,000 yen, it was normal in 147 of 300 trials with 50 US rows, and in 277 with 20.

**5. A category that never varies can lose 92% of its rows, if another one is erratic.**
- Input: `channel` is a group, and the only field. "shops" has exactly 1,000 rows in every batch, and "web" has 5,000, 10,000 and 15,000 by turns. Tonight has 80 from shops and 5,000 from the web.
- Right answer: unusual, with an odd category. Its count was constant, and its share was never under 6% and is now 1.6%. If the web always has 9,000 rows, even 850 from shops is found.
- It's also normal with 200 from shops and 10,000 from the web. If the web ranges from 2,000 to 20,000, then 30 and 2,000 are normal.

### For the owner to decide
These may be deliberate, but could hurt a user. Each of these was normal:
- Half of the stores are missing, in 535 of 1,000 trials, where 50 stores send one row each and each is shut on a random tenth of the nights.
- A status of "failed" in 14% of 10,000 rows, where it was always exactly 5% of 10,000 to 30,000. Yet 6% of 20,000 is unusual. NOTES.md's rule that a category's own count has to account for half of the surprise leaves no category to report.
- 9,000 of 100,000 rows each have a different new status, in a field that only ever had two. Yet 11 rows with the same new status are unusual.
- All 200 of one region's amounts are blank, in a feed of 5,200 rows where 30% of each region's always were.
- Amounts that always ran evenly from 1 to 99 are all from 49 to 51. So is a batch in which 2% of them are negative, or 4% are 0.

These raised alarms:
- A supplier that sends 50 rows on a random four nights in five makes 21% of nights unusual, though each night is accepted. README.md says that a vanished category is a dependable one, but it said `"b" has vanished: it was in 7 of 12 earlier batches`. One that was in 5 of 12 is an odd category when it sends its usual 50.
- So 50 stores of about ten rows, each shut on a random tenth of the nights, were unusual on 273 of 300 nights. If those nights are healthy, that breaks rule 8.
