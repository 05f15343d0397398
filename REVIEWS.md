# Reviews

## 2027-01-08, of 416c801
I called the package from a separate program. I tried the README's example and the demo, 30 odd spellings of numbers, odd text in groups and ids, resent, trimmed, backdated and rejected batches, the edges of the floors, about 40 kinds of healthy feed for 1,000 or 2,000 nights each, and 3,000 random changes of mix. I saved and read back histories, one of them 1.2 GB, and tried one that was cut short and one without sums by value. I saw no panic, no lost data and no wrong count. All five bugs are in the statistics.

Every case has the default options and 12 accepted batches of one period, unless it says otherwise.

### Bugs, worst first
**1. Two wild rows make a batch normal, though every amount is 100 times too large.**
- Input: `region` is a group and `amount` a number. Each batch has 1,000 "north" rows and 1,000 "south" rows, half at 19 and half at 21. One of the twelve also has a north row at 999999. Tonight's are at 1900 and 2100, and each region has one more row, at 999999.
- Right answer: unusual, with a shift within both groups. That's the answer without the two rows. NOTES.md says that a few wild values aren't a shift, but here all of the others have moved.
- It said: normal, with no findings. So it did when every baseline batch had the two wild rows. Large orders do it too: with 5000 for 999999, a rise of 50% is normal.

**2. Half of a healthy feed's nights are unusual, if its orders have several lines.**
- Input: `store` is a group, and the only field. Each night has 200 orders, each at one of 50 stores at random, and each order is three rows. That's the README's feed of small stores, with a row for each line. Every night is accepted.
- Right answer: about 1% of nights raise an alarm, by rule 8. With one row for each order, 1.2% did.
- It said: unusual on 45% of 2,000 nights, as in `store "s22" has vanished: it was in 12 of 12 earlier batches, typically in 10.5 of their rows`. With one to five lines it was 44%. With 100 stores and five lines it was 88%, or 99% with a window of 6.

**3. A change of mix is blamed on the values, if small stores with two prices get busy.**
- Input: `store` is a group and `amount` a number. Each night has 150 rows, each at one of 100 stores at random. Every amount is 10 or 20 by the toss of a coin, tonight too. Tonight, 20 of the stores have 20 more rows each.
- Right answer: no shift within groups, by rule 7, since the prices are drawn just as before. An odd volume and odd categories are fair.
- It said: a shift whose cause is `within_groups`, in 526 of 1,000 trials, as in `its values shifted within groups; "s6" averages 15.91 in 22 rows, where 8.15 to 11.85 is usual`. Without the extra rows that never happened, and with amounts spread evenly from 10 to 20 it happened once.
- Without chance: "main" has 200 rows every night, half at 19 and half at 21. "kiosk" has one row at 10 on seven nights, and 10, 20, 20 and 20 on five. Tonight it has just those 27 values. The cause was `both`, with `"kiosk" averages 15.555555555555555 in 27 rows, where 10 to 10 is usual`.

**4. Every store's prices change, and that's called only apparent, or normal.**
- Input: `store` is a group and `amount` a number. Each batch has four rows for each of 100 stores. Half of a store's rows are at its price, and half at 1 more. The price is 20 in 50 stores and 100 in the rest. Tonight the cheap stores have six rows each and a price of 30, and the dear ones have two rows each and a price of 70.
- Right answer: any cause but `mix`. Rule 7 says that a real shift isn't excused as a change of mix, and every price has risen by 50% or fallen by 30%. The rule's limit of a quarter is only met because the rises and falls cancel.
- It said: `it only appears to have shifted, because the mix of groups changed`, with a `within` of about 0. With four rows each as before, and the prices 20 and 100 swapped, it said normal. NOTES.md does say that small groups are judged together, but not that this can follow.

**5. A feed with many numbers raises more false alarms than rule 8 allows.**
- Input: each night has 50 rows in each of four groups, and 20 numbers. Each number's level for the night is 50, with a normal deviation of 5%, and its rows deviate from that by 20%. Every night is accepted.
- Right answer: under 1% of nights raise an alarm, or up to 3% with a window of 6. With one such number, it was 0.05% and 1%. README.md doesn't say that its rates are for a few fields.
- It said: unusual on 5% of 2,000 nights, or 18% with a window of 6. With 50 numbers it was 11% and 37%.

### For the owner to decide
These may be deliberate, but could hurt a user. README.md or NOTES.md names these gaps, and each case was normal:
- Last night's file, sent again with one row missing from each group, or with its orders' leading zeros gone, or after a field is dropped from the schema. So was a file that's pieced together from halves of two earlier nights' groups.
- A copy of a rejected batch, a copy that's dated before its original, and a second delivery under the same id, which `accept` takes again too. A caller that loads whatever is normal would load it twice.
- Any copy at all, even of the oldest batch, once two baseline batches were copies.
- A trimmed copy of a batch that has no sums by value. That's the open question in NOTES.md.
- Ten repeats in 210 rows, once one baseline batch has had one.
- A batch of 1 row, in a feed of 400 to 4,000 that once had 39. Without that night, 100 rows still pass.

They don't spell these out:
- Last night's file with every key blank is normal, unless the key is also watched.
- With two fields in `groups`, half of their combinations can be missing and the batch normal, if each field's own counts are as usual.
- Only a number is compared within groups. Swapping "USD" and "GBP" between two regions of one size is normal. When one region is busy, its currency is an odd category, with no word that the mix explains it. SPEC.md asks that of "a field".
- A text that always varied is normal with "N/A" in 1,999 of 2,000 rows. So is one that's frozen throughout just one region.
- With no `groups`, a shift's sentence says "there's too little history of its groups to say why", though no history would help.
- README.md's times for finding copies are for the default window. With 10,000 copied groups and 365 batches, `judge` took 5 seconds, but 27 with a window of 90, and 60 with one of 365.
