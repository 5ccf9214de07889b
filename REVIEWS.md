# Reviews

## 9 January 2027, at 37db66f

One bug was found, in the grids. None was found in moving money.

Each case starts on 1 March 2027 from `small_budget` in site/src/helpers.tests, where she has $8,029.75, the reserve is $4,600 and the steady pay is $2,500.

### What was tried

- 100 generated budgets in Chromium, against a model written for this review. They had up to 15 months of moves, refunds, yearly bills and bank balances, with amounts up to the largest allowed. Today's figures, every envelope and the steady pay agreed in all of them.
- Moves to and from the reserve, Tax and protected envelopes, with a short pay, overspending, a backdated entry, a bank balance and the turn of the month.
- A double click on Delete, odd amounts and dates, pastes that don't fit, paging or changing screens in the middle of an edit, a second tab, 101 changes and then Undo, and 300 random steps.
- Full storage, a saved budget and a backup that were cut short, and replacing the budget and getting it back by Undo and by a backup.
- An emulated phone 320 pixels wide, with a long name that has markup and an emoji in it.

### Bug: a mistyped cell that's corrected after Earlier or Later is saved in another month, even one that can't be typed in

**Input.** On Income and pay, open Harbor's March cell under Received and type `5.000`, which isn't an amount. Click **Later**. The field is still open, so correct it to `5000` and press Enter. Answer "None of these".

**The right answer.** Either March has 5,000, so that she has $12,229.75 and a steady pay of $3,625, or the edit is dropped and nothing changes. She opened March's cell, and nothing can have been received in a month that hasn't begun, which is why the grid doesn't let her type there.

**What it did,** in Chromium:

- It saved $5,000 as received in **May**, and March kept 800. The question about the payment does name May, and the chart gains a bar there.
- The steady pay became **$4,375**, which is $750 a month more than the right one.
- May's Received cell and its total are blank, and the cell can't be opened or cleared. Undo takes the amount back, but after a reload she can't reach it until May.
- In May it counts as real money: she has $13,029.75. So if she types it again in March, it's counted twice.

The same steps go wrong elsewhere, and there the page asks nothing:

- **Spent.** Type `120 +` in Food's March cell, click Later, and correct it to `120`. Food should hold $309.75. It still holds $429.75, and the 120 shows in no cell. Removing Food is then refused with "It has spending in a later month. Is this device's date right?"
- **Expected.** Click Later, type `9.000` in Harbor's April cell, click Earlier, and correct it to `9000`. February's 4,400 is overwritten with 9,000, and April stays empty.

### For the owner to decide

Each of these was seen. Most are deliberate or already named in README.md, but each could hurt her.

1. **A pasted payment can be counted twice.** June's $12,000 comes early, and she pastes 4000 and 12800 over February's and March's Received. Nothing is asked, and the steady pay is $5,525. Typing the one cell and choosing June gives $3,500.
2. **Protected money can pay for overspending without being unsealed.** Spend 500 from Food. A move from Rent to Food is refused, but 70.25 from Rent to Treats and then from Treats to Food goes through, and leaves Rent $929.75. Or move 300 from Insurance to Spending money, and then spend 1,229.75 from Food, which takes all of it.
3. **Money can't be moved out of Tax,** though the ticket says "an envelope or the reserve". Once its month is over, a move into Tax that was a mistake can't be deleted or moved back.
4. **Pay doesn't see the month's moves,** as the ticket has it. Move 4,600 from the reserve to Tax and type 5,000 for March's pay: it's paid in full, and the reserve is -$3,000, with a warning. The other way round, with a starting reserve of 0, moving 300 from Insurance to the reserve leaves the pay $400 short.
5. **Undo doesn't last as long as README.md said,** which was "until you reload". It keeps 100 changes, and any change in another tab empties it. After **Start a new budget**, one click on a seal in a second tab left no way back to the old budget.
6. **The cushion isn't applied to this month.** Set it to 5,000, and Expected to 800 in March and 20,000 in April. March ends with $4,600, but the page says "the reserve never falls below $5,000.00", and gives no warning.
7. **A failed save is only reported once.** With storage full, she dismisses "Your changes couldn't be saved on this device". Her next move isn't saved either, and nothing says so.
8. **A damaged budget is out of her reach.** The page shows the sample and says why, but that notice goes at her first change, and the old text can't be downloaded.
9. **Pasting into Filled can give other figures than she pasted.** 0, 150, 150 over Insurance's March to May gives 0, 225, 225.
10. **A pasted date is read as a sum.** `2027-03-01` in an income cell is saved as 2,023.
11. **Undo can take back a move whose month is over,** though the ticket says that those stay. It needs the page to have been open since the move.
