# Steady Pay

Steady Pay is an envelope budget for a freelancer who earns a fortune in some months and nothing in others. Her income goes into a reserve, once its tax has been put by. Each month the reserve gives her a level pay, which fills her envelopes for rent, food and yearly bills. The page finds the highest pay that she can keep up, and names the month that limits it.

It's a web page with no server, and it keeps the budget in the browser.

## Running it

The page is written in Stet, whose pages are experimental, and it has only been tried in Chromium.

    stet run --watch    # serves it at http://127.0.0.1:8080, and needs Node 22.15 or later
    stet test           # runs the tests
    stet prove          # proves the rules

## Starting a budget and finding the steady pay

The first visit shows a sample year, which you can change as you like. This example starts a budget of your own, and supposes that it's March.

1. Press **Start your own**. Give a starting reserve of 6000, a monthly pay of 2000, a tax rate of 25 and a cushion of 500, which is the least that the reserve should hold. Choose to look ahead 6 months, and press **Start**.
2. March's pay is drawn at once, so $2,000.00 is available to spend and the reserve has $4,000.00. The steady pay is $583.33, since the 3,500 above the cushion has to last six months.
3. In the Income grid, find "My first client" under **Expected**, and type 12000 in June's cell. The steady pay becomes **$1,750.00**, and **May** limits it, since the 3,500 now only has to last through April and May. What's available is still $2,000.00, because June's money hasn't come.
4. The page warns that your pay of 2,000 would take the reserve below its cushion in May. Press **Draw this from April** to take the steady pay instead, and the warning goes.

When a client pays, type the amount under **Received**. On the **Envelopes** screen, give each envelope a monthly amount or a yearly bill, drag them into order of importance, and press **Spend** to record a purchase.

## What's proved and what's only tested

The three rules in SPEC.md are proved.

1. **The envelopes and the reserve add up to her money, to the cent.** Her money is what she began with, plus her income and refunds, less her purchases. Once she has given a bank balance for the end of a month, it's counted from the latest of those. The claims are in accounts.stet and today.stet.
2. **Tax money and protected envelopes are never raided to cover overspending.** In a month when an envelope is protected, it only loses what she spends or moves from it. She protects one by clicking the seal on its card, so the code also calls it "sealed". The claims are in envelopes.stet and accounts.stet.
3. **Income that's only expected is never available to spend today.** Today's figures are worked out from the books alone, which are all that she has recorded apart from expected income. Typing, postponing or dropping expected income never changes the books. The claims are in outlook.stet, today.stet, lines.stet and budget.stet.

It's also proved that the steady pay keeps the cushion if the expected income comes, and that a cent more wouldn't. Each section below marks its own proved rules with **Proved**, and names the files in site/src/rules/ that have the claims. Any rule without that mark is at most tested.

The proofs hold for every budget whose sums fit in 64 bits, and they stop at these points:

- They're about the books as they stand. Correcting income, lowering the tax rate or deleting a move works the balances out again, and can lower Tax or a protected envelope.
- Each change is proved for the month and the amount that it's given. That a control passes the right ones, and that the page shows the figures it's given, is only tested.
- The rules for an envelope's spending, moves, leftover and bill suppose that no two envelopes have the same id, and today's tax figure supposes that only one is for tax. It's proved that any other budget is refused on loading, and that adding, editing, reordering or removing an envelope keeps both true. That the sample and a new budget start out so, and that nothing else disturbs it, is only tested.
- Nothing is proved about a call that panics. The limits on amounts, rates and months are checked at run time wherever they aren't proved.

The rest is tested in four ways:

- **A plain budget,** which moves one cent at a time, takes the same generated steps as the real one. Those change envelopes, bills' months, amounts for one month, entries, moves, bank balances and past months. The tests compare every month's balances, entries and unexplained money, today's figures, six months of forecast, the steady pay, the first month that a pay can't fill, the money that's said to be missing, and the previews of a new entry and a move. Each history must also load again once it's saved. The plain budget has one client, and only counts a payment as another month's when she says so.
- **Examples** cover the awaited payments, the two "if" figures, the other warnings, reading typed amounts, a clock that has gone back, the form that's saved and a damaged backup.
- **Page tests** read back the figures, grids, lists, chart and previews. They cover the dialogs, dragging, copying, pasting, the keys, Undo, two open tabs, the turn of a month, a wrong date, full storage, older saved budgets, a phone's screen, and ten years of 100 entries or 30 moves a month. The phone is Chromium's emulation.
- **One trial by hand** covered several cells that are dropped into a field, or put there as a phone's keyboard does.

## The rules, decisions and limits

### Each month

Tax comes off the income, and the rest goes to the reserve. Pay goes from the reserve to the envelopes in order, and what's left of it is Spending money. Then the month's moves count, spending comes out, and overspending is covered. Last, the month is checked against any bank balance.

- **Proved** (accounts): Tax holds what it began with, plus the tax on her income and any refund or move to it, less her payments of tax. It never goes below zero. The tax is a whole percentage, rounded up to the cent in each month.
- **Proved** (ledger, accounts): She gets her whole pay, or else all that the reserve has before the month's moves and overspending. Each envelope asks for its usual amount or the one typed for that month, and none gets any until those above it have all they asked for.
- **Proved** (ledger, accounts): Each envelope opens a month with what it had left, even if it was reordered or edited, and a new one opens empty.
- **Proved** (today): What's available is never more than her money in all, less Tax and the envelopes for yearly bills, and is zero if those come to more.
- "Available to spend today" includes every monthly envelope, even a protected one, so it has the rent until that's paid.

### The steady pay

The steady pay and the chart follow each change at once, and the pointer or the arrow keys show each month's figures in the chart. She can try another pay with the slider, and take it with **Draw this**. A pay that she takes begins next month, since it rests on expected income.

- **Proved** (steady, forecast, outlook): If the expected income comes and nothing more is taken from the reserve, the steady pay is paid in full from next month to the end of her plan, and each of those months ends with the reserve at or above its cushion. A cent more first breaks the cushion in the month that's named, and any higher pay breaks it there too. If the cushion would break even with no pay, the pay is zero, and the month that's named is one in which it breaks.
- **Proved** (outlook, accounts): It starts from this month's reserve, worked out as today's is but with the income that's still expected. If nothing more is expected this month, that's today's reserve.
- **Proved** (planning, today, settings): Taking a pay from next month sets it for every later month, and leaves all of today's figures as they were. Changing an envelope, or saving Settings without editing the pay, doesn't bring it forward.
- **Proved** (forecast, warnings): If the forecast's envelopes ask for more than her planned pay in a coming month of her plan, the warnings name the first such month and the amount. They show on both screens. That this isn't said without cause, or for too much, is only tested.
- The steady pay only looks at the reserve, so it too may be less than her envelopes ask for. The page then names the first such month and the amount, as it does for a pay that she's trying.
- She chooses the cushion, which may be zero, and the steady pay may then leave the reserve at exactly zero. This month may end below the cushion with no warning, even while the page says that the reserve never falls that low. Days within a month aren't modeled, so the cushion has to cover a payment that comes after the rent is due.
- Her plan looks 1 to 12 months ahead, and the page says so when the last of them is the limit. The forecast doesn't guess when tax is paid.
- This month's pay can be typed in the grid, or in Settings, which shows this month's usual pay and sets every later one with it. Clearing the cell goes back to this month's usual pay, and not to one that begins next month.

### Income and clients' payments

What a client pays counts against what was expected from them that month, unless she says that it was another month's payment. Whatever is missing when the month ends is late, and isn't counted on until it arrives or she postpones it.

- **Proved** (outlook, budget): The forecast's income for a month is what has come plus what's still expected in it, and nothing that's late. A late payment that she marks as arrived, or postpones, is counted once.
- **Proved** (payments): When she raises a Received cell, she's offered that client's late payments from other months, oldest first. If the cell now has more than was expected, she's also offered those that aren't late yet. Which cell she has raised, and by how much, is only tested.
- **Proved** (payments): Choosing a payment puts it under Expected in the month that she typed in, up to the amount that she added, so it's counted once. Nothing else changes, including today's figures.
- The amount is recorded whatever she answers, and one Undo takes back both.
- She can only name one payment for each rise. If two come as one, the other is still waited for and **It arrived** would add it again, so she has to correct Expected instead.
- Lowering a Received cell, or pasting several, asks nothing. If that money was another month's payment, it's counted twice until she corrects Expected. Nor does putting a cell back return a payment that she had named to its own month, so until she corrects Expected the steady pay counts on it too soon.

### Changing envelopes and settings

- **Proved** (rule_changes, planning, settings, lines): When the envelopes, the usual pay or the tax rate are changed, every earlier month keeps the ones that it had. An amount that's typed for one month changes no other cell.
- **Proved** (planning, settings): Adding, editing, reordering or removing an envelope changes no other envelope's name, amount or seal, and no pay or tax rate, in any month. An edit saves the fields that she edited and keeps the rest, except that a switch between monthly and yearly saves the amount too. Settings changes no envelope, and no tax rate unless she edited that. Reordering loses no envelope, but that it lands where she dropped it is only tested.
- **Proved** (planning): An envelope can be removed unless it has an entry or a move in this month or a later one, even if its entries come to nothing.
- When she removes one, what it began the month with goes back to the reserve, and its share of this month's pay goes to the envelopes below it.

### Entries

An entry is a purchase or a refund. **Spend** records one with a date and a note, and first shows what it would do to today's balances. Each month's entries are listed under the grid, where she can change or delete them.

- **Proved** (spending): A new entry is added to the month of its date, and nothing else in the books changes. It's refused if its date is after today or before the budget, its month lacks the envelope, or a purchase would make its cell too large, and for no other reason.
- **Proved** (spending): Deleting or changing an entry takes its old amount from its cell, puts any new amount in its own, and changes no other cell, income or bank balance. Finding the entry that she's changing, which of its fields are saved, and that a change isn't refused without cause are only tested.
- **Proved** (ledger, accounts, spending): Spending comes out of the envelope that it was recorded for, and Spending money also takes any from an envelope that the month doesn't have. Each Spent figure so far is exactly what its listed entries come to. A month's list has every entry, with the latest date first, then the last recorded, and "Not itemized" last.
- **Proved** (lines, spending): Typing in a Spent cell changes only one undated entry, "Not itemized", so that the cell has what she typed. It's refused if that entry would be below zero or too large, or the envelope is gone. Clearing the cell removes only that entry, while typing 0 asks for a total of 0. For Spending money, what the cell comes to and when it's refused are only tested.
- Changing an entry doesn't count as recording it again, for the order of the list.
- "Not itemized" can be changed in the list like any other entry. If she gives it another envelope, it joins that one's "Not itemized". It needs a date to have a note or be a refund, and is then an ordinary entry.
- Itemizing a total counts it twice, since a new entry adds to what's "Not itemized", and **Spend** doesn't mention that. She has to type the total in its Spent cell again.
- A refund isn't income and isn't taxed. It lowers its month's spending, even below zero.
- **Proved** (envelopes): However much is refunded, the forecast expects her to spend no more than a month's own money or a whole bill. Just what it expects is only tested. It doesn't expect her to spend what a month's refunds exceed its purchases by, unless that takes back an early payment of a bill in the month when it's due, since she then owes that part again.

### Overspending and seals

- **Proved** (overspending, ledger, accounts): Overspending is only taken from less important envelopes, and from each only when those below it have nothing to give, or have given all that a later seal allows. The reserve comes last. No envelope ends a month below zero, or takes more than it overspent.
- If that isn't enough, the reserve goes below zero, which comes off what's available. Income in the same month still tops up a pay that was short, and from the next month it repays the reserve before any pay.
- **Proved** (shortfall, warnings): If she has less money than Tax and the protected envelopes show, a warning says how much of it isn't there, and how much of that is tax. Tax is the last to go. That this isn't said without cause, or for too much, is only tested.
- Those envelopes keep their figures meanwhile. **Spend** gives the same warning beforehand, and while tax is short, today's tax figure and its card say so too.
- A seal guards an envelope from the others, and it can still be overspent itself.
- **Proved** (seals): While an envelope is sealed, no change makes it give more in any earlier month than it gave there just before. Sealing or unsealing changes no earlier month. That every control's change goes through this rule, and that an envelope is spared no more than its seal calls for, are only tested.
- So when she corrects an earlier month or the starting money, the rest comes from the next envelopes and then the reserve. Once the envelope is unsealed it covers new overspending in those months again, but never what it was spared. Undo, Redo and a restored backup aren't held to the seals, and bring back a budget with any raids that it had.
- Clearing an earlier month's cell and typing it again can change her balances. If a sealed envelope had covered that spending, it gets its money back when the cell is cleared, and the seal then spares it. Undo puts things back as they were.

### Yearly bills

- **Proved** (bills, envelopes, ledger, accounts): In each month so far, a yearly bill asks for what's missing, spread over the months until it's due. What she spent from it in the five months before then counts toward it, whichever month it was due in at the time. Earlier spending is taken to be last year's bill and doesn't count, and nor does spending from when it was a monthly envelope. A refund lowers what has been paid, but not below zero.
- **Proved** (bills): If what she had paid in those five months before a month so far began, less refunds, comes to the whole bill, it asks for nothing in that month and takes none of her pay, unless she has typed an amount for it. That it asks for nothing and isn't paid again in the months to come is only tested.
- So a payment lowers what a bill asks for from the month after. Changing a bill that she has just paid on time to one of the next five months counts it as paid for that one.
- A change to an envelope holds for the whole of this month, so this month's spending counts if she makes a monthly envelope a bill.

### Moves

**Move money** takes an amount from an envelope or the reserve to another, and first shows what it would do to today's balances. A move belongs to the month that it's made in, and isn't income, pay or spending. This month's moves are listed under the envelopes, where she can delete one.

- **Proved** (moving): A move is refused if it's for nothing, names one place twice or an envelope that's gone, comes from Tax, or is more than its source holds today. Any other is allowed, unless its source is protected.
- **Proved** (moving): Making or deleting a move changes only this month's list of moves. So it never changes an earlier month, her money in all, this month's pay, the tax on its income, or what any envelope has spent. That it leaves what each envelope was filled with is only tested.
- **Proved** (ledger, accounts): Each envelope and the reserve gain or lose just what the month's moves say, after the pay is shared out and before overspending is covered.
- So raising the pay after a move out of the reserve can overdraw that, and a move into the reserve doesn't top up a pay that's short. The forecast expects the same spending, as far as each envelope's money goes.
- **Checked on every call** (moving): A move from a protected envelope is refused if any of it would go to an overspent envelope, directly or through another, or to an overdrawn reserve. She can unseal it first. That such a move isn't refused without cause is only tested.
- Once it's moved the money isn't protected, so later overspending can reach it, and sealing the source doesn't bring it back. A second move can also take it on to an envelope that's already overspent.
- **Checked on every call** (preview): When a move is made, each figure of its preview is true, and no balance changes that the preview left out. If another tab or the turn of the month has changed those figures unseen, nothing is moved, and she's shown the new ones. That this doesn't happen without cause is only tested.
- If a correction or a deleted move leaves the source with less, the move stands, and an envelope is then overspent or the reserve goes below zero.
- Once its month is over a move can't be deleted, though Undo still takes back her last changes. Only her payments of tax lower Tax, so a mistaken move into it can then be neither deleted nor moved back.

### The bank

She can give any finished month what she really had at its end. The page shows any difference as "Unexplained" until she enters what she forgot.

- **Proved** (bank, accounts): Only a finished month can be given a balance, and that changes nothing else that she has typed. The month then ends with just that balance, to the cent.
- **Proved** (ledger, accounts): What's unexplained is the balance less what the month would have ended with. What's missing comes from what Spending money has left after any overspending, and from no other envelope. The rest comes from the reserve, which also gets what's extra, untaxed.
- The difference is worked out afresh after every change, and is in no Spent cell. So a correction to that month, an earlier one or the starting money changes what's unexplained, and not how much she has today.

### Typing and pasting

The grids have what each client has paid and is expected to, and what went into each envelope, came out and was left. That an amount is saved in the cell that she gave it for, or she's told that it wasn't, is only tested. No proved rule stops one from being saved under Received or Spent for a month that hasn't begun, so that too is only tested.

- A cell takes sums, such as `80 + 15.50`, so a pasted date such as `2027-03-01` is read as 2,023. An amount can be up to 99,999,999.99.
- Leaving a cell by a key, a click or a tap keeps its amount, scrolling leaves it open, and Escape cancels it. Text that isn't an amount is dropped when she goes to another cell, other months, another grid or the other screen, and the page says that it wasn't kept. So is anything in an open cell if the months move by themselves, as they may when the month turns or another tab replaces the budget.
- A row or a column that's pasted into an open cell closes it and goes into the grid from there, in place of anything that she had typed. A form's field refuses one, and keeps what it had. Text counts as several cells if it has a tab, or a line break that isn't its very last, so one amount beside or above a blank is two. If one Spent cell refuses its amount, the whole paste is refused.
- A cell opens with the caret after its figure, so one amount that's typed or pasted there is added to those digits unless she deletes them first.
- In a grid that's far taller than the screen, a tap may scroll it and only choose the cell, which then takes a second tap to open. Any amount that she was typing is kept.
- Under "Filled", a cell that came up short is copied as what it asked for, and not what it got. Typing or pasting the figure that a cell already has doesn't fix it at that, since Stet's grid reports no change. So pasting 0, 150, 150 over a bill's 150, 150, 150 gives 0, 225, 225.

### Saving, Undo and the date

- The menu has a backup to download or restore. Her last 100 changes can be undone, until she reloads or changes the budget in another tab. Without a backup, Undo is all that brings back a budget that she has replaced.
- Each form saves only the fields that she edited, so it keeps what another tab has changed meanwhile.
- While a change isn't saved, as when the browser's storage is full, a warning stays at the top of both screens. The page and its backup still have the change, and the next save that works includes it. If another tab has saved meanwhile, this one never saves over that, so the warning stays until she reloads, and only a backup keeps her changes.
- The budget is in the browser's ordinary storage, so a browser that's killed can lose a minute of changes. There's room for about 5 MB, and ten years of 100 entries a month, with notes of 30 letters, take 1.2 MB.
- A budget that can't be read is kept under "budget.unread" once she changes the sample, and the page has no way to download that. The notice that it couldn't be read goes at that first change too.
- An older build of the page drops whatever it doesn't know of, which may be entries, bank balances or moves.
- A budget begins in the month that it's started. A device's date before April 2000 or after 2999 is taken as the nearer of those.
- If the clock goes back, the page goes back too. What she recorded in the later month is left out of her money and her lists until that month comes again, and nothing says so. Changes that she made to its rules wait for it too, including a seal, and a bank balance waits until its month is over again.

## The code

site/src/rules/ has the rules, with no vars or views. books.stet and budget.stet have what's saved, ledger.stet works out one month, accounts.stet every month so far, and outlook.stet all that the page shows. site/src/state.stet holds the budget and saves each change, and site/src/views/ draws it. The plain budget is in plain_budget.tests, and what the page tests share is in site/src/helpers.tests.

The code uses the page's words. An *entry* is a purchase or a refund, a *move* is money that she takes from one *place* to another, and a *raid* is money that's taken to cover overspending. A *pot* is one envelope's figures for one month.

Of Stet's parts, it uses the look, extra/data_table and its grid, extra/sortable, extra/undo, uploads, icons, and the dialog, list_keys, menus, shortcuts, tabs, toasts and tooltips widgets. The grid's own groups aren't used, since they would sort by name and the totals here are worked out with the rules. Nor are the table's sorting and filters, since the entries' order and total are proved there. The month's moves are a plain list and not a table, since each is one sentence. The chart is drawn by hand, as there's no part for one.
