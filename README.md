# Steady Pay

An envelope budget for a freelancer who earns a fortune in some months and nothing in others. It finds the highest level pay that she can draw every month, and names the month that limits it. It's a web page with no server, and keeps the budget in the browser.

It's written in Stet, whose pages are experimental. It has only been tried in Chromium.

    stet run --watch    # serves it at http://127.0.0.1:8080, and needs Node 22.15 or later
    stet test
    stet prove

## Using it

The first visit shows a sample year. Change it as you like, or press **Start your own**.

- **Income and pay.** Type or paste what each client has paid and is expected to. A cell takes sums, such as `80 + 15.50`. If what you type may be a late or an early payment, the page asks which. The steady pay and the chart follow at once, and the pointer or the arrow keys show each month's figures in the chart. Try another pay with the slider, and press **Draw this** to take it from next month.
- **Envelopes.** Give each a monthly amount or a yearly bill. Drag them into order of importance, and click a seal to protect one. **Spend** records a purchase or a refund, with a date and a note, and first shows what it would do to today's balances. The grid below has what went in, came out and was left in every month.
- **Move money** takes an amount from an envelope or the reserve to another, and first shows what it would do to today's balances. This month's moves are listed under the envelopes, where you can delete one.
- **Entries.** Each month's purchases and refunds are listed under the grid, where you can change or delete them. A Spent cell is what its entries come to, and typing in it sets one undated entry, "Not itemized", to make up the rest.
- **The bank.** Give any finished month what you really had at its end. The budget then ends that month with just that, and shows the difference as "Unexplained" until you enter what you forgot.
- Your last 100 changes can be undone, until you reload or change the budget in another tab. The menu has a backup to download or restore.

In each month, tax comes off the income and the rest goes to the reserve. Pay goes from the reserve to the envelopes in order, and what's left of it is spending money. Then the month's moves count. Leftovers roll forward. Overspending comes from less important envelopes, starting with the last, and then from the reserve. Last of all, in a month that's checked against the bank, what's missing comes from what Spending money has left and then from the reserve, and what's extra goes to the reserve untaxed.

## The rules that it keeps

The rules are in site/src/rules/, which has no vars or views. These are proved for every budget whose sums fit in 64 bits. "The books" are all that she has recorded, apart from expected income. A "checked" month is one that she has given a bank balance, and a "sealed" envelope is a protected one.

| Rule | Where |
|-|-|
| At the end of a checked month, the envelopes and the reserve add up to the bank's balance, to the cent. In any other month so far, they add up to the last such balance, plus her income and refunds since, less her purchases. Before the first check, that starts from what she began with. | books, today |
| What's unexplained is the bank's balance less what the month would have ended with. What's missing comes from what Spending money has left after any overspending, and from no other envelope. The rest comes from the reserve, which also gets what's extra. Only a finished month can be given a balance, and that changes nothing else that she has typed. | ledger, books |
| Each Spent figure so far is exactly what its listed entries come to. A month's list has every entry, with the latest date first, then the last recorded, and "Not itemized" last. | spending, books |
| Typing in a Spent cell changes only its "Not itemized", so that the cell has what she typed. It's refused if that would be below zero or too large, or the envelope is gone. Clearing the cell removes only that entry. | lines, spending |
| A new entry is added to the month of its date, and nothing else in the books changes. It's refused if its date is after today or before the budget, its month lacks the envelope, or a purchase would make its cell too large, and for no other reason. Deleting or changing one takes its old amount from its cell, puts any new amount in its own, and changes no other cell, income or bank balance. | spending |
| Tax is never raided to cover overspending. Nor is an envelope in a month when it's protected: it only loses what she spends or moves from it. | envelopes, books |
| Tax holds what it began with, plus the tax on her income and any refund or move to it, less her payments of tax. It never goes below zero. | books |
| Making or deleting a move changes only this month's list of moves. So it never changes an earlier month, her money in all, this month's pay, the tax on its income, or what any envelope has spent. | moving |
| A move is refused if it's for nothing, names one place twice or an envelope that's gone, comes from Tax, or is more than its source holds today. Any other is allowed, unless its source is protected. | moving |
| A move from a protected envelope covers no overspending and no overdrawn reserve at the moment that it's made. That's checked on every call. Afterward the money isn't protected, so it can cover either. | moving |
| Each envelope and the reserve gain or lose just what the month's moves say, after the pay is shared out and before overspending is covered. | ledger, books |
| When a move is made, each figure of its preview is true, and no balance changes that the preview left out. That's checked on every call, by working the preview out again. | preview |
| While an envelope is sealed, no change makes it give more in any earlier month than it gave there just before. Undo, Redo and restoring a backup aren't held to this. Sealing or unsealing changes no earlier month. | seals |
| Spending comes out of the envelope that it was recorded for. Spending money also takes any from an envelope that the month doesn't have. | ledger, books |
| Today's figures are worked out from the books alone, and typing, postponing or dropping expected income never changes those. What's available is never more than her money in all, less Tax and the envelopes for yearly bills, and is zero if those come to more. | outlook, today, lines, budget |
| Overspending is only taken from less important envelopes, and from each only when those below it have nothing to give, or have given all that a later seal allows. The reserve comes last. No envelope ends a month below zero, or takes more than it overspent. | overspending, ledger, books |
| If she has less money than Tax and the protected envelopes show, a warning says how much of it isn't there, and how much of that is tax. Tax is the last to go. | shortfall, warnings |
| Each envelope opens a month with what it had left, even if it was reordered or edited, and a new one opens empty. | ledger, books |
| She gets her whole pay, or else all that the reserve has before the month's moves and overspending. Each envelope asks for its usual amount or the one typed for that month, and none gets any until those above it have all they asked for. | ledger, books |
| In each month so far, a yearly bill asks for what's missing, spread over the months until it's due. What she spent from it in the five months before then counts toward it, whichever month it was due in at the time. Earlier spending doesn't, and nor does spending from when it was a monthly envelope. A refund lowers what has been paid, but not below zero. | bills, envelopes, ledger, books |
| If what she had paid in those five months before a month so far began, less refunds, comes to the whole bill, it asks for nothing in that month and takes none of her pay, unless she has typed an amount for it. | bills |
| The forecast's income for a month is what has come plus what's still expected in it, and nothing that's late. A late payment that she marks as arrived, or postpones, is counted once. | outlook, budget |
| When she raises a Received cell, she's offered that client's late payments from other months, oldest first. If the cell now has more than was expected, she's also offered those that aren't late yet. | payments |
| Choosing a payment moves it to Expected in the month that she typed in, up to the amount that she added, so it's counted once. Nothing else changes, including today's figures. | payments |
| The steady pay starts from this month's reserve, worked out as today's is but with the income that's still expected. If nothing more is expected this month, that's today's reserve. | outlook, books |
| If the expected income comes and nothing more is taken from the reserve, the steady pay is paid in full from next month to the end of her plan. Each of those months ends with the reserve at or above its cushion, though this month may not. A cent more first breaks the cushion in the month that's named, and any higher pay breaks it there too. If the cushion would break even with no pay, the pay is zero, and the month that's named is one in which it breaks. | steady, forecast, outlook |
| If the forecast's envelopes ask for more than her planned pay in a coming month of her plan, the warnings name the first such month and the amount. | forecast, warnings |
| Taking a pay from next month sets it for every later month, and leaves all of today's figures as they were. Changing an envelope, or saving Settings without editing the pay, doesn't bring it forward. | planning, today, settings |
| When the envelopes, the usual pay or the tax rate are changed, every earlier month keeps the ones that it had. An amount that's entered for one month changes no other entry. | books, planning, settings, lines |
| Adding, editing, reordering or removing an envelope changes no other envelope's name, amount or seal, and no pay or tax rate, in any month. An edit saves the fields that she edited and keeps the rest, except that a switch between monthly and yearly saves the amount too. Settings changes no envelope, and no tax rate unless she edited that. | planning, settings |
| An envelope can be removed unless it has an entry or a move in this month or a later one. | planning |

Where the proofs stop:

- The rules are about the books as they stand. Correcting income, lowering the tax rate or deleting a move works the balances out again, and can lower Tax or a protected envelope.
- The rules for an envelope's spending, moves, leftover and bill suppose that no two envelopes have the same id. Today's tax figure supposes that only one is for tax. It's proved that any other budget is refused on loading, and that adding, editing, reordering or removing an envelope keeps both true. That the sample and a new budget start out so, and that nothing else disturbs it, is only tested.
- For Spending money, what typing in its Spent cell comes to, and when that's refused, are only tested. So are finding the entry that she's changing, which of its fields are saved, and that a change isn't refused without cause.
- That a move leaves what each envelope was filled with is only tested. So is that one from a protected envelope isn't refused without cause, and that a preview is only found out of date when it is.
- The forecast is proved to expect no more than a month's own money or a whole bill, however much is refunded. Just what it expects is only tested, and so is that a paid bill asks for nothing and isn't paid again in the months to come.
- That every control's change goes through the seals' rule is only tested. So is that an envelope is spared no more than its seal calls for, and what it gives once it's unsealed.
- Which cell she has raised and by how much, and that one Undo takes back her answer with it, are only tested.
- That the two warnings above, of missing money and of a pay that's too low, aren't given without cause or for too much is only tested. So are **Spend**'s warning, and the forecast for the steady pay or a tried one, from which the month that it can't fill is named.
- Reordering the envelopes is proved to lose none. That it lands where she dropped it is only tested.
- Each change is proved for the month and the amount that it's given. That a control passes the right ones, and that the page shows the figures it's given, is only tested. No proved rule stops an amount from being typed under Received or Spent for a month that hasn't begun. That the grid never saves one there is only tested.
- Nothing is proved about a call that panics. The limits on amounts, rates and months are checked at run time wherever they aren't proved.

The rest is only tested:

- **Against a plain model** that moves one cent at a time, on generated histories with yearly bills whose months change, amounts typed for one month, purchases and refunds that are recorded, changed and deleted, moves that are made, refused and deleted, bank balances and corrections to past months. It compares every month's balances, list of entries and unexplained money, today's figures, the next six months' forecast, the steady pay, the first month that a planned or tried pay can't fill, the money that's said to be missing and the preview of a new entry or a move. This covers adding, changing, ranking and removing envelopes, and what the forecast expects her to spend. Each history must also load again once it's saved. The model has one client, and only moves a payment when she says which one she typed.
- **By examples:** the list of awaited payments, the two "if" figures, the other warnings, reading typed amounts, a clock that has gone back, and refusing other damage to a backup.
- **By page tests:** the figures, grids, lists and chart that the page shows, the preview of a changed entry, a refused paste, a budget that was saved before there were entries, ten years of 100 entries or 30 moves a month, and its dialogs, dragging, copying, undo, the keys in the chart, two open tabs, the turn of a month, a wrong date and a phone's screen. That an amount is saved in the cell that she gave it for, or she's told that it wasn't, is only tested in this way. Those tests tap and scroll on every line of each grid, paste rows and columns into open cells and into every form, move or hide the grid under an open cell, and make changes while storage is full.
- **By hand, once:** several cells that are dropped into a field, or put there as a phone's keyboard does. The phone in every test is Chromium's emulation.

## Decisions

- **The steady pay begins next month.** It rests on expected income, so taking it mustn't change what's in the envelopes today. This month's pay can be typed in the grid, or in Settings, which shows this month's usual pay and sets every later one with it. It's only drawn as far as real money allows, but it's drawn before the month's moves, so raising it after a move out of the reserve can overdraw that, and a move into the reserve doesn't top up a pay that's short. Clearing it goes back to this month's usual pay, and not to the new one.
- **"Never empties her reserve"** means that no month from the next one on ends below a cushion that she chooses, which may be zero. This month may end below it with no warning, even while the page says that the reserve never falls that low. With no cushion, the steady pay may leave the reserve at exactly zero. Days within a month aren't modeled, so the cushion has to cover a payment that comes after the rent is due.
- **The steady pay only looks at the reserve,** so it may be less than her envelopes ask for. The page then names the first such month of her plan, and the amount. It does so for the steady pay, or the one that she's trying instead, and warns of it on both screens for the pay that she has planned.
- **It looks 1 to 12 months ahead,** and says so when the last of them is the limit.
- **What a client pays counts against what was expected from them that month,** unless she says that it was another month's payment. Whatever is missing when the month ends is late, and isn't counted on until it arrives or she moves it.
- **Leaving a cell keeps its amount,** by a key, a click or a tap, and scrolling leaves the cell open. Escape cancels it. Text that isn't an amount is dropped when she goes to another cell, other months, another grid or the other screen, and the page says that it wasn't kept. So is anything in an open cell if the months move by themselves, as they may when the month turns or another tab replaces the budget.
- **A row or a column that's pasted into an open cell** closes it and goes into the grid from there, in place of anything that she had typed. A form's field refuses one, and keeps what it had. Text counts as several cells if it has a tab, or a line break that isn't its very last, so one amount beside or above a blank is two.
- **She's asked which payment it was** when she raises one Received cell and it could be another month's. The amount is recorded whatever she answers, and one Undo takes back both. She can name one payment for each rise.
- **If overspending is more than the lower envelopes and the reserve hold,** the reserve goes below zero. That comes off what's available. Income in the same month still tops up a pay that was short, and from the next month it repays the reserve before any pay. Tax and protected envelopes keep their figures, so if she has less than they hold, a warning says how much isn't there, and **Spend** gives it beforehand. While tax is short, today's tax figure and its card say so too.
- **"Available to spend today" includes every monthly envelope,** even a protected one, so it has the rent until that's paid.
- **Protection guards an envelope from others.** It can still be overspent itself.
- **A seal also holds when she corrects an earlier month,** or the starting money in Settings. The envelope gives no more in any month than it did just before, and the rest comes from the next envelopes and then the reserve. Once it's unsealed it covers new overspending in those months again, but never what it was spared. Undo and a restored backup bring back a budget just as it was, with any raids that it had.
- **When she removes an envelope,** what it began the month with goes back to the reserve, and its share of this month's pay goes to the envelopes below it.
- **A yearly bill** asks for what's missing, spread over the months until it's due. Spending in the five months before then counts toward it, and earlier spending is taken to be last year's bill. That goes by the month that it has now, so moving a bill that she has just paid on time to one of the next five months counts it as paid for that one. A payment lowers what it asks for from the month after. A change to an envelope holds for the whole of this month, so this month's spending counts if she makes a monthly envelope a bill.
- **An entry counts in the month of its date,** which can't be after today, before the budget began, or in a month without its envelope. The latest date is listed first, and on a tie the last recorded. Changing an entry doesn't count as recording it again. An envelope with an entry this month or later can't be removed, even if its entries come to nothing.
- **"Not itemized" is never below zero,** so a Spent cell refuses less than its other entries come to, along with the rest of a paste. Clearing the cell removes only that entry, while typing 0 asks for a total of 0. In the list it can be changed like any other. Moved to another envelope, it joins that one's "Not itemized". It needs a date to have a note or be a refund, and is then an ordinary entry.
- **A refund** isn't income and isn't taxed. It lowers its month's spending, even below zero, and what has been paid toward a yearly bill, but not below zero. The forecast doesn't expect her to spend what a month's refunds exceed its purchases by. The exception is an early payment of a bill that's refunded in the month when the bill is due, since she then owes that part again.
- **A move** belongs to the month that it's made in, and isn't income, pay or spending. It's refused if it's for nothing, names one place twice, or is more than its source holds today. If a correction or a deleted move leaves the source with less, the move stands, and an envelope is then overspent or the reserve goes below zero. The forecast expects the same spending, as far as each envelope's money goes. An envelope with a move this month or later can't be removed. Once the month is over a move can't be deleted, though Undo still takes back her last changes.
- **Money can be moved into Tax, but not out of it.** The ticket for moves allows any envelope, but the rule that only her payments of tax lower it comes first. So once its month is over, a mistaken move into Tax can't be deleted or moved back.
- **Money can be moved out of a protected envelope, unless it would cover overspending,** which such an envelope never does. So the move is refused if any of it would go to an overspent envelope, directly or through another, or to an overdrawn reserve. She can unseal it first. Once it's moved the money is the other envelope's, so later overspending can reach it there, and sealing the source doesn't bring it back. A second move can also take it on from there to an envelope that's already overspent.
- **A move is only made as it was previewed.** If another tab or the turn of the month has changed those figures unseen, nothing is moved, and she's shown the new ones.
- **The bank's balance stands,** and the difference is worked out afresh after every change. So a correction to a checked month, or to an earlier one or the starting money, changes what's unexplained and not how much she has today. Unexplained money is in no Spent cell.
- **Tax** is a whole percentage, rounded up to the cent in each month. The forecast doesn't guess when it's paid.
- **While a change isn't saved,** as when the browser's storage is full, a warning stays at the top of both screens. The page and its backup still have the change, and the next save that works includes it. If another tab has saved meanwhile, this one never saves over that, so the warning stays until she reloads, and only a backup keeps her changes.
- **Each form saves only the fields that she edited,** so it keeps what another tab has changed meanwhile.
- **If the clock goes back, the page goes back too.** What she recorded in the later month is left out of her money and her lists until that month comes again, and nothing says so. Changes that she made to its rules wait for it too, including a seal. A bank balance waits until its month is over again.

## Limits

- **Lowering a Received cell, or pasting several, asks nothing.** If that money was another month's payment, she has to correct Expected herself, or it's counted twice. Nor does putting a Received cell back return a payment that she had named to its own month, so the steady pay counts on it too soon until she corrects Expected.
- **Two payments that come as one can be counted twice.** She can only name one, so the other is still waited for, and **It arrived** would add it again. She has to correct Expected instead.
- **Itemizing a total counts it twice.** A new entry adds to its month's "Not itemized" spending, and **Spend** doesn't mention that. She has to type the total in its Spent cell again.
- **Clearing an earlier month's cell and typing it again can change her balances.** If a sealed envelope had covered that spending, it gets its money back when the cell is cleared, and the seal then spares it. Undo puts things back as they were.
- **A pasted date is read as a sum,** so `2027-03-01` in a cell is 2,023.
- **A cell opens with the caret after its figure,** so one amount that's typed or pasted there is added to those digits unless she deletes them first.
- **In a grid that's far taller than the screen,** a tap may scroll it and only choose the cell, so that it takes a second tap to open. Any amount that she was typing is kept.
- **Undo is all that brings back a budget that she has replaced,** unless she has a backup, and any change in another tab empties it.
- **The budget is in the browser's ordinary storage.** A browser that's killed can lose a minute of changes. A budget that can't be read is kept under "budget.unread" once she changes the sample, and the page has no way to download that. The notice that it couldn't be read goes at that first change too.
- **The browser gives it about 5 MB.** Ten years of 100 entries a month, with notes of 30 letters, take 1.2 MB. A build from before there were entries would drop them, and the bank's balances. One from before there were moves would drop those.
- **The "Filled" grid isn't quite a spreadsheet.** A cell that came up short is copied as what it asked for, and not what it got. Typing or pasting the figure that a cell already has doesn't fix it at that, since Stet's grid reports no change. So pasting 0, 150, 150 over a bill's 150, 150, 150 gives 0, 225, 225.
- A budget begins in the month that it's started. A device's date before April 2000 or after 2999 is taken as the nearer of those. An amount can be up to 99,999,999.99.

## Stet's parts

It uses the look, extra/data_table and its grid, extra/sortable, extra/undo, uploads, icons, and the dialog, list_keys, menus, shortcuts, tabs, toasts and tooltips widgets. The grid's own groups aren't used, since they would sort by name and the totals here are worked out with the rules. Nor are the table's sorting and filters, since the entries' order and total are proved there. The month's moves are a plain list and not a table, since each is one sentence. The chart is drawn by hand, as there's no part for one.
