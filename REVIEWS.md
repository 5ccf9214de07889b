# Reviews

## 9 January 2027, at 37db66f

One bug was found, in the grids. None was found in moving money.

Each case starts on 1 March 2027 from `small_budget` in site/src/helpers.tests, where she has $8,029.75, the reserve is $4,600 and the steady pay is $2,500.

### What was tried

- 100 generated budgets in Chromium, against a model written for this review. They had up to 15 months of moves, refunds, yearly bills and bank balances, with amounts up to the largest allowed. Today's figures, every envelope and the steady pay agreed in all of them.
- Moves to and from the reserve, Tax and protected envelopes, with a short pay, overspending, a backdated entry, a bank balance and the turn of the month.
- A double click on Delete, odd amounts and dates, pastes that don't fit, paging or changing screens in the middle of an edit, a second tab, 101 changes and then Undo, and 300 random steps.
- Full storage, a saved budget and a backup that were cut short, and replacing the budget and getting it back by Undo and by a backup.
- An emulated phone 320 pixels wide, with a long name that has markup and an emoji in it.

### Bug: a mistyped cell that's corrected after Earlier or Later is saved in another month, even one that can't be typed in

**Input.** On Income and pay, open Harbor's March cell under Received and type `5.000`, which isn't an amount. Click **Later**. The field is still open, so correct it to `5000` and press Enter. Answer "None of these".

**The right answer.** Either March has 5,000, so that she has $12,229.75 and a steady pay of $3,625, or the edit is dropped and nothing changes. She opened March's cell, and nothing can have been received in a month that hasn't begun, which is why the grid doesn't let her type there.

**What it did,** in Chromium:

- It saved $5,000 as received in **May**, and March kept 800. The question about the payment does name May, and the chart gains a bar there.
- The steady pay became **$4,375**, which is $750 a month more than the right one.
- May's Received cell and its total are blank, and the cell can't be opened or cleared. Undo takes the amount back, but after a reload she can't reach it until May.
- In May it counts as real money: she has $13,029.75. So if she types it again in March, it's counted twice.

The same steps go wrong elsewhere, and there the page asks nothing:

- **Spent.** Type `120 +` in Food's March cell, click Later, and correct it to `120`. Food should hold $309.75. It still holds $429.75, and the 120 shows in no cell. Removing Food is then refused with "It has spending in a later month. Is this device's date right?"
- **Expected.** Click Later, type `9.000` in Harbor's April cell, click Earlier, and correct it to `9000`. February's 4,400 is overwritten with 9,000, and April stays empty.

### For the owner to decide

Each of these was seen. Most are deliberate or already named in README.md, but each could hurt her.

1. **A pasted payment can be counted twice.** June's $12,000 comes early, and she pastes 4000 and 12800 over February's and March's Received. Nothing is asked, and the steady pay is $5,525. Typing the one cell and choosing June gives $3,500.
2. **Protected money can pay for overspending without being unsealed.** Spend 500 from Food. A move from Rent to Food is refused, but 70.25 from Rent to Treats and then from Treats to Food goes through, and leaves Rent $929.75. Or move 300 from Insurance to Spending money, and then spend 1,229.75 from Food, which takes all of it.
3. **Money can't be moved out of Tax,** though the ticket says "an envelope or the reserve". Once its month is over, a move into Tax that was a mistake can't be deleted or moved back.
4. **Pay doesn't see the month's moves,** as the ticket has it. Move 4,600 from the reserve to Tax and type 5,000 for March's pay: it's paid in full, and the reserve is -$3,000, with a warning. The other way round, with a starting reserve of 0, moving 300 from Insurance to the reserve leaves the pay $400 short.
5. **Undo doesn't last as long as README.md said,** which was "until you reload". It keeps 100 changes, and any change in another tab empties it. After **Start a new budget**, one click on a seal in a second tab left no way back to the old budget.
6. **The cushion isn't applied to this month.** Set it to 5,000, and Expected to 800 in March and 20,000 in April. March ends with $4,600, but the page says "the reserve never falls below $5,000.00", and gives no warning.
7. **A failed save is only reported once.** With storage full, she dismisses "Your changes couldn't be saved on this device". Her next move isn't saved either, and nothing says so.
8. **A damaged budget is out of her reach.** The page shows the sample and says why, but that notice goes at her first change, and the old text can't be downloaded.
9. **Pasting into Filled can give other figures than she pasted.** 0, 150, 150 over Insurance's March to May gives 0, 225, 225.
10. **A pasted date is read as a sum.** `2027-03-01` in an income cell is saved as 2,023.
11. **Undo can take back a move whose month is over,** though the ticket says that those stay. It needs the page to have been open since the move.

## 9 January 2027, a second look, at 5699942

Two more bugs were found, both in the grids. The code hasn't changed since the review above, so its bug is still open. Cases start from the same budget and date.

### What was tried

All of it was in Chromium, with key, mouse, touch and clipboard input. The phone was Chromium's emulation.

- Leaving an open cell by a tap, a swipe, a click or a key, and pasting rows, columns and a spreadsheet's formats into open and closed cells.
- Dragging envelopes by mouse and by finger, the slider's keys, and Undo's keys inside a dialog.
- Six locales and time zones, three of them within hours of the month's turn, impossible dates in Spend, and a clock that's put back.
- Downloading a backup with odd text in its notes and restoring it twice, going Back to the page after another tab's change, and storage that's blocked.
- Yearly bills that are paid early or given another month, and payments that come together or are corrected.
- 60 more clients and envelopes, and deleting the only entry on a list's last page. With ten years of 100 entries a month, 26 clients and 29 envelopes, no step took over half a second.

### Bug 1: on a touch screen, a typed amount is lost when she taps a cell in another row

**Input.** On a phone, go to Envelopes and then Spent, and fill in March from the top. Tap Rent's cell and type `1000`. Tap Food's and type `120`. Tap Treats', type `40` and press Enter.

**The right answer.** All three are saved, so March's spending is 1,160, $769.75 is available and she has $6,869.75. The same steps with a mouse give that. A tap on a cell in the same row also keeps the amount, and payment_dialog.tests says that "tapping another cell keeps the amount".

**What it did.** Only the 40 was saved. Rent's and Food's cells went blank again, with no message. The page says that **$1,889.75** is available, which is $1,120 too much, and that she has $7,989.75.

- Filled, Received and Expected lose an amount in the same way, at 390 pixels wide and, for income, at 1,200 too. Lower Harbor's Expected for March to `800` and tap its Received cell: the steady pay stays $2,500, where $2,050 is right.
- The amount is also lost if she taps a total, or scrolls with a finger that starts on another row. There, a line under the grid does say that it "wasn't kept".
- A page test shows it. After `add_touch_screen`, tap `cell(2, 2)`, type `500` and tap `cell(4, 2)`. The first cell still has 800.

### Bug 2: a column that's pasted into an open cell is joined into one huge amount

**Input.** On Income and pay, add a client, Fern. Copy two cells from a spreadsheet, 450 above 900, so that the clipboard has `450\r\n900\r\n`. Double-click Harbor's April cell under Expected, paste, and press Enter. On a phone, the one tap that chooses the cell opens it, so a plain tap and paste does this.

**The right answer.** Either Harbor gets 450 and Fern 900, for a steady pay of $3,006.25, or the paste is refused. The first is what happens if the cell isn't open, and the second is what happens to a row that's pasted into an open cell. She never gave an amount of 450,900.

**What it did.** The field showed `450 900`, and Enter saved **450,900** for Harbor and nothing for Fern, with no message. The steady pay became **$88,043.75**. In Spent, 120 above 150 pasted into Food's March cell is saved as 120,150, and takes the reserve to -$114,620.25.

### For the owner to decide

Each of these was seen, and each looks deliberate.

1. **Changing a bill's month forgets that it has been paid.** Record 600 from Insurance on 10 February, and it asks for nothing more until June. Correct its month from May to April: it asks for 300 in both March and April, and the forecast pays the bill again. A claim says so, but README.md says, with no exception, that spending in the five months before a bill is due counts toward it.
2. **Two late payments that come as one can be counted twice.** On 1 April, type 1,600 under Received, for February's 400 and March's 1,200. She can only name one. The other stays under "Waiting for", and **It arrived** gives her $10,829.75 where she has $9,629.75.
3. **Correcting Received leaves a payment in the wrong month.** Type 12,800 in March and choose June. Reload, and put the 800 back. June's 12,000 is still expected in March, so the steady pay is $3,500 where it was $2,500, and nothing says why.
4. **Itemizing a total counts it twice.** February's Food is 370.25, all "Not itemized". Recording one of its receipts, 42.10, adds to that and lowers her money to $7,987.65. Spend doesn't mention the total that's already there.
5. **Clearing a cell and typing it again can change her balances.** Clear February's Treats, type 700 as its Food, and seal Treats. Delete the 700 and type it again. Treats goes from $100 to $200, and the reserve from $4,450 to $4,350, though every cell that she typed is as it was.
6. **What she records under a date that's too late is hidden without a word.** With the device set to 1 April, spend 120 from Food and seal Treats. Put the date right: she has $8,029.75 again, no list has the 120, and Treats is unsealed.
