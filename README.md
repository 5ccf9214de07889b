# Steady Pay

An envelope budget for a freelancer who earns a fortune in some months and nothing in others. It finds the highest level pay that she can draw every month, and names the month that limits it. It's a web page with no server, and keeps the budget in the browser.

It's written in Stet, whose pages are experimental. It has only been tried in Chromium.

    stet run --watch    # serves it at http://127.0.0.1:8080, and needs Node 22.15 or later
    stet test
    stet prove

## Using it

The first visit shows a sample year. Change it as you like, or press **Start your own**.

- **Income and pay.** Type or paste what each client has paid and is expected to. A cell takes sums, such as `80 + 15.50`. The steady pay and the chart follow at once. Try another pay with the slider, and press **Draw this** to take it from next month.
- **Envelopes.** Give each a monthly amount or a yearly bill. Drag them into order of importance, and click a seal to protect one. **Spend** shows what a purchase would take from each before you record it. The grid below has what went in, came out and was left in every month.
- Every change can be undone until you reload. The menu has a backup to download or restore.

In each month, tax comes off the income and the rest goes to the reserve. Pay goes from the reserve to the envelopes in order, and what's left of it is spending money. Leftovers roll forward. Overspending comes from less important envelopes, starting with the last, and then from the reserve.

## The rules that it keeps

The rules are in site/src/rules/, which has no vars or views. These are proved for every budget whose sums fit in 64 bits.

| Rule | Where |
|-|-|
| In every month so far, the envelopes and the reserve add up to what she began with, plus what she received, less what she spent, to the cent. | books, today |
| Tax money and protected envelopes never give a cent to cover overspending. The tax envelope gains each month's tax, and only her own payments of tax lower it. | envelopes, books |
| Spending comes out of the envelope that it was recorded for. Spending money also takes any from an envelope that the month doesn't have. A purchase is refused only if its envelope is gone or its total would be too large. | ledger, books, planning |
| Today's figures are worked out from the books alone, and typing, postponing or dropping expected income never changes those. Nothing is available beyond her real money, less the tax envelope and the envelopes for yearly bills. | outlook, today, lines, budget |
| Overspending is only taken from less important envelopes, and from each only when those below it have nothing to give. The reserve comes last. No envelope ends a month below zero, or takes more than it overspent. | overspending, ledger, books |
| Each envelope opens a month with what it had left, even if it was moved or changed, and a new one opens empty. | ledger, books |
| She gets her whole pay or else all that the reserve has. Each envelope asks for its usual amount or the one typed for that month, and none gets any until those above it have all they asked for. | ledger, books |
| A yearly bill asks for what's missing, spread over the months until it's due. Spending in the five months before then counts toward it, and earlier spending doesn't. | envelopes, ledger, books |
| The forecast's income for a month is what has come plus what's still expected in it, and nothing that's late. A late payment that arrives or is postponed is counted once. | outlook, budget |
| If that income comes, the steady pay is paid in full and the reserve ends each month at or above its cushion. A cent more first breaks the cushion in the month that's named, and any higher pay breaks it there too. If even no pay would keep the cushion, the pay is zero. | steady, forecast, outlook |
| Taking a pay from next month sets it for every later month, and leaves all of today's figures as they were. Changing an envelope, or saving Settings without editing the pay, doesn't bring it forward. | planning, today, settings |
| When the envelopes, the usual pay or the tax rate are replaced, every earlier month keeps the ones that it had. An amount that's entered for one month changes no other entry. | books, planning, settings, lines |

Where the proofs stop:

- What's said of an envelope's spending and its leftover supposes that no two envelopes have the same id, and today's tax figure that only one is for tax. It's proved that a budget is refused on loading otherwise. That her own changes keep it so is only tested.
- The steady pay is proved from the reserve that this month is forecast to end with. Working out that reserve is only tested.
- Each change is proved for the month and the amount that it's given. That a control passes the right ones, and that the page shows the figures it's given, is only tested.
- Nothing is proved about a call that panics. The limits on amounts, rates and months are checked at run time wherever they aren't proved.

The rest is only tested:

- **Against a plain model** that moves one cent at a time, on generated histories with yearly bills, amounts typed for one month and corrections to past months. It compares every month's balances, today's figures, the next six months' forecast, the steady pay and the preview of a purchase. This covers adding, changing, ranking and removing envelopes, and what the forecast expects her to spend. Each history must also load again once it's saved. The model has one client, and never moves a late payment.
- **By examples:** the list of awaited payments, the two "if" figures, the warnings, reading typed amounts, a clock that has gone back, and refusing other damage to a backup.
- **By page tests:** the figures, grids and chart that the page shows, and its dialogs, dragging, undo, two open tabs, the turn of a month and a phone's screen.

## Where the brief was silent

- **The steady pay begins next month.** It rests on expected income, so taking it mustn't change what's in the envelopes today. This month's pay can be typed in the grid or in Settings, and is only drawn as far as real money allows. Clearing it goes back to this month's usual pay, and not to the new one.
- **"Never empties her reserve"** means that no month ends below a cushion that she chooses, which may be zero. Days within a month aren't modeled, so the cushion has to cover a payment that comes after the rent is due.
- **It looks 1 to 12 months ahead,** and says so when the last of them is the limit.
- **What a client pays counts against what was expected from them that month.** Whatever is missing when the month ends is late, and isn't counted on until it arrives or she moves it.
- **If overspending is more than the lower envelopes and the reserve hold,** the reserve goes below zero. That comes off what's available, and new income repays it before any pay.
- **Protection guards an envelope from others.** It can still be overspent itself, and if she removes it, its money goes back to the reserve.
- **A yearly bill** asks for what's missing, spread over the months until it's due. Spending in the five months before then counts toward it, and earlier spending is taken to be last year's bill.
- **Tax** is a whole percentage, rounded up to the cent in each month. The forecast doesn't guess when it's paid.
- **Settings and an envelope's form save only the fields that she edited,** so they keep what another tab has changed meanwhile.
- A budget begins in the month that it's started. An amount can be up to 99,999,999.99.

## Stet's parts

It uses the look, extra/data_table's grid, extra/sortable, extra/undo, uploads, icons, and the dialog, menus, shortcuts, tabs, toasts and tooltips widgets. The grid's own groups aren't used, since they would sort by name and the totals here are worked out with the rules. The chart is drawn by hand, as there's no part for one.
