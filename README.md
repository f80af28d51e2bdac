# Settlement Replay

A page for an ombudsman's caseworker. It applies an insurance policy's deductions one clause at a time, and tests whether a different order explains the insurer's offer. It runs in the browser, with no server, and opens on a made-up example.

It's written in Stet, whose pages are experimental. It has only been tried in Chromium, and not with a screen reader.

    stet run --watch    # serves the page, and needs Node 22.15 or later
    stet prove          # proves the claims
    stet test           # runs the tests, some of them in Chromium
    stet release        # writes the site to site/dist

## Using it

1. **The case.** Press *New case*, and enter the offer, the damaged items with their wear, and any category limits, underinsurance and excess.
2. **Replay.** Step through the clauses and watch the money leave each item. Drag a card to reorder it, or press Space on its handle and use the arrows. The keys R, B, N and P rewind, go back, apply the next clause and play.
3. **Every order.** See what each order pays, and which of them explain the offer. *Replay* makes one your order.
4. **Letter.** Copy, download or print the calculation for your order, in plain language.

The browser keeps one case, which all its tabs share. *Save file* and *Open file* are for keeping more. Changes can be undone until the page is reloaded, or another tab changes the case.

## How it calculates

The brief leaves these choices open, so check them against the policy's wording. Each clause works on what the ones before it have left. A clause with no terms is left out, so there are at most 24 orders.

| Clause | What comes off |
|-|-|
| Wear | Each item's own percentage, rounded item by item. |
| Category limits | Whatever a category's items together are over its limit by. All the limits are one clause. |
| Underinsurance | The part of the full value that wasn't insured, as a fraction of the total, rounded once. |
| Excess | The excess, once for the whole claim, or all that's left if that's less. |

- Rounding is to the nearest penny, and the customer keeps an exact half.
- A deduction that several items bear is shared in proportion to what's left of each. Odd pennies go to the largest remainders, and then to the earliest items.
- An insurer that rounds or shares in another way may reach a figure that no order gives. The page shows the nearest order, and never calls it a match.
- Amounts are in pounds, and each that's entered is under £100 million.

## The rules that it keeps

These are **proved** of the calculation, for every case. The proofs cover the calculations that finish, and don't show that each one does.

- At every step, the amount payable plus all deductions equals the claim to the penny, in total and for each item. Each step starts from what the last one left (`ledger.stet`).
- No item falls below zero, and no clause applies twice (`ledger.stet`).
- An order is judged to explain the offer when it pays exactly that, and only then. Otherwise the gap that's given is exact (`search.stet`).
- The search tries every order of the clauses that are in force, and nothing else, so it misses no match. A clause that's left out would have taken nothing (`orders.stet`, `search.stet`, `clauses.stet`).
- The four calculations take what the table above says. Shares add up exactly, and each is less than a penny from its true proportion (`clauses.stet`, `shares.stet`).

These are **only tested**:

- That each clause is tied to its own calculation, that no order is listed twice, which item gets an odd penny, and which miss is the nearest.
- Reading and writing amounts, matching an item to its category, and all the wording of the steps, the findings and the letter.
- Everything on the screen. Page tests read back the figures, the tables and both drawings, and compare them with answers that were worked out separately.
- Saving, files, undo, two tabs at once, the keys, small screens and a case of 400 items.

## The code

In site/src, `rules/` has the arithmetic, the wording and all the claims, with no vars or views. `state/` has the open case and the replay's position, and `views/` draws them.

The page uses Stet's look, data tables, sortable lists, tabs, dialogs, menus, toasts, tooltips, shortcuts, combobox, file button, icons and undo. The river and the dot plot are drawn by hand, as there's no part for charts. Two parts that might have fitted were left:

- The data table's editable grid, because it reads a cell by its field's type, and amounts here are typed in pounds but kept in pence. A form also suits adding items.
- Panes, because the river and the ledger each need the page's whole width.
