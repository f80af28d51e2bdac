# Settlement Replay

This page helps an ombudsman's caseworker to see how an insurer reached its offer. A policy's clauses, such as wear and the excess, pay different amounts in different orders. The page applies them one at a time, tries every order against the offer, and writes the calculation for the decision letter. If no order pays the offer, it looks for a *departure* from the terms that does.

It runs in the browser, with no server. It's written in Stet, whose pages are experimental.

    stet run --watch    # serves the page, and needs Node 22.15 or later
    stet prove          # proves the claims
    stet test           # runs the tests, some of them in Chromium
    stet release        # writes the site to site/dist

## A first case

Run the first command, and open the address that it prints. You'll see a made-up example.

1. Press *New case*, and enter 1,350 as the *Insurer’s offer*.
2. Add a Television in the category Electronics, claimed at 2,000 with 25% wear. Add a Rug at 400, with no category or wear.
3. Enter 1,400 as the *Limit for Electronics* and 100 as the *Excess*, and press Enter. Of the £2,400.00 claimed, your order pays £1,700.00, which is £350.00 above the offer.
4. Go to *Replay*, press *Rewind*, and press *Next clause* three times. Wear takes £500.00, the limit takes £100.00, and the excess takes £100.00.
5. Go to *Every order*. It says, "One of the 6 orders explains the offer of £1,350.00." That order applies the limit before the wear.
6. Go to *Letter*, which you can copy, download or print. It works through your order, which "leaves £1,700.00 to be paid", and then shows how the offer can be reached:

   > - Category limits: £600.00 comes off, leaving £1,800.00.
   > - Wear: £350.00 comes off, leaving £1,450.00.
   > - Excess: £100.00 comes off, leaving £1,350.00.

The example *Flooded flat* has two departures.

## What is proved

These hold for any case of up to 900 million items. The proofs are in site/src/rules, and stop at figures and findings, before those are put into words or drawn.

**The money**

- At every step, in a departure too, the amount payable plus all deductions equals the claim to the penny, in total and for each item. Each step starts from what the last left. No item falls below zero, and no clause applies twice (`ledger.stet`).
- Each step takes what the tables below say that its clause or its departure does (`clauses.stet`, `departures.stet`, `ledger.stet`).
- No order, and no departure that's tried, ends by paying more than the sum insured (`ledger.stet`, `search.stet`, `listed_departures.stet`).
- Only the sum insured takes anything from an agreed item, and only if the agreed items alone are over it (`ledger.stet`). With nothing agreed, nothing is spared (`clauses.stet`).
- Shares of a deduction add up exactly. Each is less than a penny from its true proportion, and the odd pennies go where the rules say (`shares.stet`).

**The orders**

- An order is judged to explain the offer when it pays exactly that, and only then. Otherwise the gap that's given is exact (`search.stet`).
- The search tries each order of the clauses in force once, and nothing else, so it misses no match. A clause that isn't in force would have taken nothing (`orders.stet`, `search.stet`, `clauses.stet`).
- These findings are true: how many orders match, how those start and end, that none pays less or more, the nearest miss, and the range of what's paid. The range is always given, as is the count if there's an offer, and the nearest miss if nothing matches (`conclusions.stet`).
- Whenever an order matches, steps are found that go from the claim to the offer, and apply each clause in force by its terms (`conclusions.stet`).
- Rounding is only blamed for a gap of at most 5p, or a penny for each item, with the offer between the two totals that were worked out for a nearest order (`conclusions.stet`).
- A clause that comes or goes leaves the others as you arranged them. Sum insured is last unless it has been put before another clause (`arrangement.stet`).

**The departures**

- When no order explains the offer, just the departures in the table are tried. Each is listed if its steps pay exactly the offer in some order, and only then. The order that's shown pays the offer (`listed_departures.stet`).
- The letter's part on a departure is worked out only for one that's chosen and would be listed. A file never opens with a choice that wouldn't be listed (`letter.stet`, `case_files.stet`).

**The categories**

- A case from a file or from the browser opens with each category spelled one way. Adding an item or setting a limit keeps it so (`spelling.stet`, `case_files.stet`).
- Respelling a category or setting a limit changes nothing else in the case, and merging a repeated limit loses no amount (`spelling.stet`).

**Finishing**

- Settling a case, trying its orders and trying the departures all finish without a crash, unless the browser runs out of memory or stack (`ledger.stet`, `search.stet`, `listed_departures.stet`).
- Writing the letter can't go on for ever (`letter.stet`).

## What is only tested

Tests check each of these. On generated cases, they also compare the findings, the departures and the letter's figures with a plain version that shares no code with the rules (`by_hand.tests`).

- Amounts and case files are read and written correctly, and older files open.
- The right clauses are in force, and the right spellings count as one category, however an item or a limit is changed.
- The other findings are given when they should be, and the right one of two equally near orders is named.
- The two totals for rounding are right, and a figure was rounded for each penny of a gap that's blamed on it.
- A departure's own step is in its place, with the other clauses unchanged. The list has the right sequence and counts, and shows the first match.
- A chosen departure reaches the letter, survives in a file, and is cleared when it should be.
- The steps, the findings and the letter have the right words and figures.
- The findings and the letter don't crash. Their proofs assume that.
- The page hands the rules what was entered, and its figures, tables and drawings match answers that were worked out separately.
- The screens, saving, Undo and two tabs at once behave as the rules say. The page fits small screens, and copes with 400 items.

The page checks as it runs that each amount and percentage is in range, and that a case has no more items than the proofs cover.

## The rules

### The clauses

Check these against the policy's wording. Each clause works on what the ones before it have left. One that isn't *in force* is in no order.

An item that the two sides have settled is marked *Agreed*, and entered at its settled figure. It stays in the claim and the amount payable, and the offer includes it. The other items are *disputed*. Every clause and departure falls on those alone, as far as they go, with the one exception in the last row.

| Clause | In force if | What comes off |
|-|-|-|
| Wear | A disputed item has wear. | Each item's own percentage, rounded item by item. |
| Category limits | A disputed item has a limit. | Whatever a category's items together, agreed or not, are over its limit by. All the limits are one clause. |
| Underinsurance | The sum insured is less than the full value. | The uninsured part of the full value, as a fraction of what's left in dispute, rounded once. |
| Excess | It's more than nothing. | The excess, once for the whole claim. |
| Sum insured | The whole claim, before any deduction, is more than it. | Whatever all the items together have left over it, which may be nothing. If the agreed items alone are over it, they share the rest of the cut. |

- Whenever a sum insured is entered, it's the most that's paid. That clause needs no full value, and may be in force beside underinsurance, in either order.
- A clause that comes into force goes after those that you've arranged. But Sum insured stays last until you move it, in an older case too.
- Rounding is to the nearest penny, and the customer keeps an exact half.
- A deduction that several items bear is shared in proportion to what's left of each. Odd pennies go to the largest remainders, and then to the earliest items.

### Near misses

If no order pays the offer, the page shows the nearest, and never calls it a match. Of two that are equally near, it names the one that pays more.

An insurer may round or share in another way. The page and the letter say that a gap "could come from rounding" only if all three of these hold for the same nearest order. That doesn't show that some way of rounding pays the offer, or that none does.

- The gap is at most 5p, or a penny for each item.
- For each penny of the gap, some step took from an item something other than its exact deduction, or exact share of one. In underinsurance, that's the uninsured fraction of what the item has left. An agreed item only counts if it shares the sum insured's cut.
- The offer lies between two totals, or equals one. For the first, every exact deduction is rounded down to the penny, and the next step works on what that leaves. For the second, each is rounded up.

### Departures

When no order explains the offer, the page tries these one at a time, each in every order. One that changes a clause needs it in force.

| Departure | What's different |
|-|-|
| A clause left out | Wear, Category limits, Underinsurance or Excess, each in turn. Never Sum insured. |
| Excess doubled | One step takes twice the excess. |
| Excess on each item | Each item bears the whole excess, or all that it has left. |
| Cover rounded | Underinsurance uses the insured part of the full value to the nearest whole per cent, with a half going up. |
| Wear rounded once | The items' exact wear is totalled, then rounded. Each bears its own, rounded down, and odd pennies go as they do for shares. |
| Pence dropped | An extra last step takes the pence of the whole total, shared as the excess is. |
| An item left out | Each disputed item in turn. An extra first step takes all of it, and the clauses in force stay the same. With over 50 items, agreed or not, this isn't tried, and the page says so. |

- *Every order* lists, in that sequence, each departure that pays exactly the offer, with how many of its orders do. It shows the match that would come first in a dictionary, with the clauses numbered in your order. If nothing matches, it says what was tried.
- A departure is never said to "explain" the offer, and doesn't change the orders' findings.
- A departure's *Replay* is marked as the insurer's possible working, and its cards can't be moved. It changes neither the case nor "Your order pays". A button returns to your order, as does any change to the case, including a choice for the letter.
- A match may be chance, so the letter mentions none until you press *Use in letter*. It then names the departure and gives the steps of the order that's shown. It says that this doesn't follow the terms as entered, and doesn't prove that the insurer worked this way.
- Changing the items, an *Agreed* mark, the terms or the offer clears that choice, with a notice. Reordering the clauses keeps it, as does changing the reference, customer or insurer. A file whose choice wouldn't be listed, or can't be read, opens without it.
- An item that's left out is given its number too, if another item or a clause has the same name.

### Entering a case

- Amounts are in pounds, and each is under £100 million. A comma may only mark thousands, so "12,50" and "0,500" are refused.
- A name or a term takes effect when you press Enter or leave its field. If you leave by a click, that's as you let go, so that nothing moves from under the pointer.
- You can tick *Agreed* as you add or edit an item. Its wear is kept, in case the mark comes off.
- Spellings are one category if they differ only in capitals, in the number or kind of their spaces, in marks that can't be seen, and in which of these apostrophes or hyphens they have. A spelling with the mark left out is another category.
  - Apostrophes: `'` (U+0027), `` ` `` (U+0060), `´` (U+00B4), `ʼ` (U+02BC), `‘` (U+2018), `’` (U+2019), `‛` (U+201B) and `′` (U+2032).
  - Hyphens: `-` (U+002D), `‐` (U+2010), `‑` (U+2011), `‒` (U+2012), `–` (U+2013), `—` (U+2014), `―` (U+2015) and `−` (U+2212).
- An item takes its limit's spelling, or else that of an item that's already there, whether it's typed or comes from a file.

### The screens and the letter

- On *Replay*, drag a card to reorder it, or press Space on its handle and use the arrows. The keys R, B, N and P rewind, go back, apply the next clause and play.
- *Every order* lists what each order pays, nearest the offer first, and its *Replay* button makes one your order. Five clauses have 120 orders, which come a page at a time, and those that pay about the same share a dot that counts them.
- The list of items, the ledger and the letter show which items are agreed. Each step's working gives the figures that it used, and ends with the whole total. A category's line speaks only of what's in dispute in that category.
- If the sum insured cuts the agreed items, the step and the letter say so, and later steps call their figure what is left of them.
- If just one of the sum insured and the full value is entered, the letter says before its first step that no reduction is made for underinsurance, and which figure hasn't been given.

### Saving and undoing

- The browser keeps one case, which all its tabs share. *Save file* and *Open file* are for keeping more. *Agreed* marks and the choice for the letter are saved too, and can be undone. Older files open with nothing agreed.
- In a file or a saved case, a limit that's given under two spellings for the same amount is one limit. The case is refused if it repeats a limit in exactly the same spelling, even for the same amount, or has two different limits for one category, or a limit with no category.
- If the browser's case can't be read, the page shows an example, and offers the case as a file to mend until the next change replaces it.
- Undo goes back 1,000 changes at most, and not past a reload or a change in another tab. Ctrl+Z is Undo, except in a field, where it's the browser's own undo.
- What's still being typed isn't stored, so the browser asks before it reloads or closes the page. It also asks if it couldn't store the case, unless that has been saved to a file.
- When another case replaces the open one, by Undo or Redo too, the form for a new item is left empty, with no mistakes pointed out. The page asks first if it holds a half-typed item. A change in another tab stops it pointing out mistakes, but keeps what was typed.
- If another tab changes the items while one is being edited, the edit is closed and quoted in a notice.
- A tab that has missed another's change, as a sleeping one can, turns down the next change, says so and shows the newest case.

## Known limits

- The page has only been tried in Chromium, and not with a screen reader.
- Two tabs that save at the same instant can lose a change.
- After a click on *Remove*, another item's button has the focus, so Space removes that item too, with no notice.
- *Cover rounded* can say that "about 72.5%" is rounded to 72%. That's right if the true part is 72.498%, but a reader will expect 73%.
- The letter can name "Chair (item 3)", though its list of items has no numbers.
- With five clauses, trying every order and departure took from 0.5 to 1.4 seconds for 50 items or 400, and about seven seconds for 2,000. Typing and stepping don't run either search.

## The code

In site/src, `rules/` has the arithmetic, the wording and all the claims, with no vars or views. `state/` has the open case and the replay's position, and `views/` draws them. The spec functions and `by_hand.tests` repeat the code on purpose, so keep them apart from it.

The page uses Stet's look, data tables, sortable lists, tabs, dialogs, menus, toasts, tooltips, shortcuts, combobox, file button, icons and undo. The river and the dot plot are drawn by hand, as Stet has no charts. The data table's editable grid was left, because it reads a cell by its field's type, and amounts here are typed in pounds but kept in pence. Panes were left, because the river and the ledger each need the page's whole width.
