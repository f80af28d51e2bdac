# Settlement Replay

A page for an ombudsman's caseworker. It applies an insurance policy's deductions one clause at a time, and tests whether a different order explains the insurer's offer. If none does, it looks for what the insurer may have done differently. It runs in the browser, with no server, and opens on a made-up example.

It's written in Stet, whose pages are experimental. It has only been tried in Chromium, and not with a screen reader.

    stet run --watch    # serves the page, and needs Node 22.15 or later
    stet prove          # proves the claims
    stet test           # runs the tests, some of them in Chromium
    stet release        # writes the site to site/dist

## Using it

1. **The case.** Press *New case*, and enter the offer, the damaged items with their wear, and any category limits, sum insured, full value and excess. Tick *Agreed*, as you add or edit an item, if the two sides have settled it. A name or a term takes effect when you press Enter or leave its field. If you leave it by a click, that's as you let go, so that nothing moves from under the pointer.
2. **Replay.** Step through the clauses and watch the money leave each item. Drag a card to reorder it, or press Space on its handle and use the arrows. The keys R, B, N and P rewind, go back, apply the next clause and play.
3. **Every order.** See what each order pays, and which of them explain the offer. *Replay* makes one your order. With five clauses, the 120 orders are listed a page at a time, nearest the offer first, and those that pay about the same share a dot that counts them. If no order explains the offer, the departures from the terms that pay it are listed, each with *Replay* and *Use in letter*. The example *Flooded flat* has two.
4. **Letter.** Copy, download or print the calculation for your order, in plain language. If just one of the sum insured and the full value is entered, the letter says before its first step that no reduction is made for underinsurance, and which figure hasn't been given.

The browser keeps one case, which all its tabs share. A tab that has missed another's change, as a sleeping one can, turns down the next change, says so and shows the newest case. Two tabs that save at the same instant can lose a change. *Save file* and *Open file* are for keeping more. Undo goes back 1,000 changes at most, and not past a reload or a change in another tab. Ctrl+Z is Undo, except in a field, where it's the browser's own undo.

What's still being typed isn't stored, so the browser asks before it reloads or closes the page. It also asks if it couldn't store the case, unless that has been saved to a file. When another case replaces the open one, by Undo or Redo too, the form for a new item is left empty and unmarked, and the page asks first if it holds a half-typed item. A change in another tab takes the marks off, but keeps what was typed, as the page can't ask. If another tab changes the items while one is being edited, the edit is closed and quoted in a notice. If the browser's case can't be read, the page shows an example, and offers the case as a file to mend until the next change replaces it.

## How it calculates

Check these rules against the policy's wording. Each clause works on what the ones before it have left, and *Agreed items* below says what changes if some are agreed. A clause with no terms isn't *in force*, and is in no order. With all five in force, there are 120 orders.

| Clause | What comes off |
|-|-|
| Wear | Each item's own percentage, rounded item by item. |
| Category limits | Whatever a category's items together are over its limit by. All the limits are one clause. |
| Underinsurance | The part of the full value that wasn't insured, as a fraction of the total, rounded once. |
| Excess | The excess, once for the whole claim, or all that's left if that's less. |
| Sum insured | Whatever all the items together have left over the sum insured, which may be nothing. |

- Whenever a sum insured is entered, no order ends by paying more than it. The clause is in force if the whole claim, before any deduction, is more than the sum insured. It needs no full value, and is separate from underinsurance, so both may be in force, in either order.
- A clause that comes into force goes after those that the caseworker has arranged. But Sum insured stays last until the caseworker moves it from there, also in a file or a saved case from before there was such a clause.
- Rounding is to the nearest penny, and the customer keeps an exact half.
- A deduction that several items bear is shared in proportion to what's left of each. Odd pennies go to the largest remainders, and then to the earliest items.
- An insurer that rounds or shares in another way may reach a figure that no order gives. The page shows the nearest order, and never calls it a match. Of two that are equally near, it names the one that pays more.
- The page and the letter say that a gap "could come from rounding" only if all three of these hold for the same nearest order. This is only a guide: it doesn't show that some way of rounding pays the offer, or that none does.
  - The gap is at most 5p, or a penny for each item.
  - The order had to round a figure for each penny of the gap.
  - The offer lies between two totals, or equals one. For the first, at every step each item's exact deduction, or exact share of one, is rounded down to the penny, and the next step works on what that leaves. For the second, each is rounded up. In underinsurance, an item's exact deduction is the uninsured fraction of what it has left.
- Spellings are one category if they differ only in capitals, in the number or kind of their spaces, in marks that can't be seen, and in which of these apostrophes or hyphens they have. A spelling with the mark left out is another category.
  - Apostrophes: `'` (U+0027), `` ` `` (U+0060), `´` (U+00B4), `ʼ` (U+02BC), `‘` (U+2018), `’` (U+2019), `‛` (U+201B) and `′` (U+2032).
  - Hyphens: `-` (U+002D), `‐` (U+2010), `‑` (U+2011), `‒` (U+2012), `–` (U+2013), `—` (U+2014), `―` (U+2015) and `−` (U+2212).
- An item takes its limit's spelling, or else an earlier item's, whether it's typed or comes from a file. In a file or a saved case, a limit that's given under two spellings for the same amount is one limit. The case is refused if a limit is repeated in exactly the same spelling, even for the same amount. It's also refused if it has two different limits for one category, or a limit with no category.
- Amounts are in pounds, and each that's entered is under £100 million. A comma may only mark thousands, so "12,50" and "0,500" are refused.

## Agreed items

An item that's marked *Agreed* is entered at its settled figure. It stays in the claim and the amount payable, and the offer includes it. The deductions fall on the other items, which are *disputed*.

| Clause | With agreed items |
|-|-|
| Wear | Takes nothing from an agreed item. Its percentage is kept, in case the mark comes off. |
| Category limits | An agreed item counts towards its category's limit, but the limit cuts only the disputed items, as far as they go. |
| Underinsurance and Excess | Work on what the disputed items have left. |
| Sum insured | Counts all the items, and cuts the disputed ones first. If the agreed items alone are over it, they share the rest of the cut. |

- That last row is the only way in which an agreed item is paid less than its figure. The step and the letter say when it happens.
- Only a disputed item brings Wear or Category limits into force. The other clauses are in force as before, even if everything is agreed.
- The departures spare an agreed item too, and it's never the item left out. Dropped pence are still those of the whole total, and come off the disputed items, as far as they go.
- Agreed items count among the 50 past which leaving one out isn't tried. They're never among the figures that had to be rounded, unless they share the sum insured's cut.
- The list of items, the ledger and the letter show which items are agreed. Each step's working gives the figures that it used, and ends with the whole total. Once the sum insured has cut the agreed items, later steps call their figure what is left of them. A category's line speaks only of what's in dispute in that category.
- Setting or removing the mark is a change to the items. It's saved, in files too, and can be undone. Older files open with nothing agreed.

## When no order explains the offer

The page then tries these *departures* from the terms, one at a time, each in every order of the clauses. One that changes a clause needs it in force. Everything else works as above.

| Departure | What's different |
|-|-|
| A clause left out | Wear, Category limits, Underinsurance or Excess, each in turn. Never Sum insured. |
| Excess doubled | One step takes twice the excess, or all that's left. |
| Excess on each item | Each item bears the whole excess, or all that it has left. |
| Cover rounded | Underinsurance uses the insured part of the full value to the nearest whole per cent, with a half going up. |
| Wear rounded once | The items' exact wear is totalled, then rounded. Each bears its own, rounded down. Odd pennies go to the largest remainders, and then to the earliest items. |
| Pence dropped | An extra last step cuts the total to whole pounds, shared as the excess is. |
| An item left out | Each in turn. An extra first step takes all of it, and the clauses in force stay the same. With over 50 items this isn't tried, and the page says so. |

- "Every order" lists, in that sequence, each departure that pays exactly the offer, with how many of its orders do. The order that's shown is the match that would come first in a dictionary, with the clauses numbered in the caseworker's order. No near miss is listed. If nothing matches, the page says what was tried.
- A departure is never said to "explain" the offer, and the orders' own findings don't change.
- A departure's replay is marked as the insurer's possible working, and its cards can't be moved. It changes neither the case nor "Your order pays". A button returns to the caseworker's order, as does any change to the case, including a choice for the letter.
- A match may be chance, so the letter mentions none until the caseworker chooses one. It then names the departure and gives the steps of the order that's shown. It says that this doesn't follow the terms as entered, and doesn't prove that the insurer worked this way.
- The choice is saved with the case, in files too, and can be undone. Changing the items, terms or offer clears it, with a notice. Reordering the clauses keeps it, as does changing the reference, customer or insurer. A file whose choice wouldn't be listed, or can't be read, opens without it.
- An item that's left out is given its number too, if another item or a clause has the same name.

## The rules that it keeps

These are **proved**, for any case of up to 900 million items. The proofs stop at figures and findings, before those are put into words or drawn.

**The money**

- At every step, in a departure too, the amount payable plus all deductions equals the claim to the penny, in total and for each item. Each step starts from what the last one left (`ledger.stet`).
- No item falls below zero, and no clause applies twice, whether by its terms or by a departure (`ledger.stet`).
- Whenever a sum insured is entered, no order ends by paying more than it, and nor does any departure that's tried (`ledger.stet`, `search.stet`, `listed_departures.stet`).
- Each step takes what the tables above say that its clause or its departure does (`clauses.stet`, `departures.stet`, `ledger.stet`).
- No step but the sum insured takes a penny from an agreed item, in any order or departure. Each agreed item is paid in full, unless the agreed items alone are over the sum insured (`ledger.stet`). An agreed item is never tried as the one left out (`listed_departures.stet`).
- With nothing agreed, each clause works on all that every item has left, as the first table says (`clauses.stet`).
- When items share a deduction, the shares add up exactly. Each is less than a penny from its true proportion, and the odd pennies go where it says above (`shares.stet`).

**The orders**

- An order is judged to explain the offer when it pays exactly that, and only then. Otherwise the gap that's given is exact (`search.stet`).
- The search tries each order of the clauses in force once, and nothing else, so it misses no match. A clause that isn't in force would have taken nothing (`orders.stet`, `search.stet`, `clauses.stet`).
- These findings are true: how many orders match, how those start and end, that none pays less or more, the nearest miss, and the range of what's paid. The findings always include the range, the count if there's an offer, and the nearest miss if nothing matches (`conclusions.stet`).
- A gap is only said to be one that "could come from rounding" if it's at most 5p, or a penny for each item, and the offer is within the two totals that were worked out for a nearest order (`conclusions.stet`). Working out those totals is only tested, as is that a figure was rounded for each penny of the gap, and that the sentence is given when it should be.
- Whenever an order matches, steps that reach the offer are found. They start from the claim, and apply each clause in force by its terms (`conclusions.stet`).
- A clause that comes or goes leaves the others as the caseworker arranged them. Sum insured is last unless it has been put before another clause (`arrangement.stet`).

**The departures**

- When no order explains the offer, just the departures in the table are tried. Each is listed if its steps pay exactly the offer in some order, and only then. The order that's shown pays the offer (`listed_departures.stet`). That those are the right steps is only tested: the departure's own in its place, and the other clauses unchanged.
- The letter's part on a departure is worked out only for one that's chosen and would be listed. A file never opens with a choice that wouldn't be listed (`letter.stet`, `case_files.stet`). That this part reaches the letter, and that a good choice survives in a file, are only tested.

**The categories**

- A case from a file or from the browser opens with each category spelled one way. Adding an item or setting a limit keeps it so (`spelling.stet`, `case_files.stet`). Which spellings count as one is only tested.
- Respelling a category or setting a limit changes nothing else in the case, and merging a limit that's given under two spellings loses no amount (`spelling.stet`).

**Finishing**

- Settling a case, trying its orders and trying the departures all finish without a crash, unless the browser runs out of memory or stack (`ledger.stet`, `search.stet`, `listed_departures.stet`).
- Writing the letter can't go on for ever (`letter.stet`). That working out the findings and writing the letter don't crash is only tested, so what's proved of them holds when they finish.

These are also **only tested**:

- Reading and writing amounts and case files.
- That a clause with no terms isn't in force, and that only a disputed item brings Wear or Category limits into force.
- Which findings are given besides the range, the count and the nearest miss, and which of two equally near orders is named.
- The sequence of the list of departures, its counts, and that the order shown is the first match.
- All the wording of the steps, the findings and the letter, and that the right figures go into it. That includes naming a missing figure of underinsurance, never saying that a departure explains the offer, and what's said of agreed items. On generated cases, the findings, the departures and the letter's steps and totals are compared with a plain version that shares no code with the rules (`by_hand.tests`).
- Everything on the screen, and that the page hands the rules what was entered. Page tests read back the figures, the tables and both drawings, and compare them with answers that were worked out separately.
- That every way of changing an item or a limit on the page keeps each category spelled one way.
- Replaying a departure, and what keeps or clears the choice of one.
- Setting, showing and saving an item's mark, and that older files open with nothing agreed.
- Saving, files, undo, two tabs at once, a tab that has missed a change, asking before work is lost, a fresh form for another case, a click straight from a field, reaching every order in the table, the keys, small screens and a case of 400 items.

It's **checked at run time** that each amount and percentage is in range as it's typed or read, and that a case has no more items than the proofs cover.

With five clauses, trying every order and every departure took from 0.5 to 1.4 seconds for 50 items or 400, and about seven seconds for 2,000. Typing and stepping don't run either search.

## The code

In site/src, `rules/` has the arithmetic, the wording and all the claims, with no vars or views. `state/` has the open case and the replay's position, and `views/` draws them.

The page uses Stet's look, data tables, sortable lists, tabs, dialogs, menus, toasts, tooltips, shortcuts, combobox, file button, icons and undo. The river and the dot plot are drawn by hand, as there's no part for charts. Two parts that might have fitted were left:

- The data table's editable grid, because it reads a cell by its field's type, and amounts here are typed in pounds but kept in pence. A form also suits adding items.
- Panes, because the river and the ledger each need the page's whole width.
