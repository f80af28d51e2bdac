# Reviews

## 2027-01-08, at b7025e2

Two bugs were found, and neither is in the arithmetic. All of this was seen in the built page, in Chromium.

### What was tried

- 400 generated cases, against a model in exact fractions that was written for this review. They had agreed items, ties, zeros and amounts up to the limit. 39 had five clauses, and 113 had departures to list. Each item's payment, the first page of orders, the departures with their counts and orders, and the letter's totals all agreed.
- Odd amounts and categories, double clicks, Undo during an edit or a move, replacing a case and getting it back, two tabs, a damaged saved case, printing, and a phone's width.
- A file that's cut short, doubled, inside another, opened twice or has a byte-order mark.
- 2,000 items, which took 7 seconds to open and 4 to try in every order.

### Bugs

1. **Some styles of apostrophe or hyphen let an item past its limit.**
   - Input: in a new case, add a bike of £400 in `Children's toys`, and limit that to £500. Add a console of £400 in `Childrenʼs toys`, whose apostrophe is U+02BC, as pasted text may have.
   - Right answer: £500.00. README.md says that spellings which differ "in the style of an apostrophe or a hyphen" are one category, and the curly `’` does give £500.00.
   - What it did: paid £800.00, with no warning but a second, blank limit field. So did `Children´s toys` (U+00B4), for which the letter says that £400.00 "is within the limit of £500.00". `Hi−fi` (U+2212) gets past a limit for `Hi-fi` too.
2. **The table of orders can show 10 of 24, with no way to page on.**
   - Input: in the example *Burst pipe*, change the sum insured to 8,000. On *Every order*, set *Rows per page* to 10, and press *Undo*.
   - Right answer: all 24 orders, or buttons to reach them. README.md says that this screen shows what each order pays.
   - What it did: listed 10, with no paging buttons and no note that 14 are hidden. The findings and the dots are right, and leaving the screen and coming back shows all 24.

### For the owner to decide

1. **The letter can put a gap down to rounding that never reaches the total.** Take five items of £1,000.01 with 10% wear, a sum insured of £3,000, and an offer of £2,999.95. The nearest order ends with the sum insured, so it pays £3,000.00 whether the wear is rounded up or down. Yet the letter says that the 5p "could come from rounding". With 400 items under one limit, the page says that of £4.00. Both keep to README.md's rule.
2. **The sum insured can cut an agreed item,** as README.md says. With a ring agreed at £1,800, a watch of £500, an excess of £100 and a sum insured of £1,500, the ring is paid £1,500.00, and the letter says why. But if Sum insured comes first, the excess's step speaks of "the £1,500.00 that is agreed", in a letter that says that £1,800.00 was.
3. **"Nothing is left in dispute" can mean just one category.** Take a ring agreed at £1,800 in Jewellery, which is limited to £1,500, and £2,500 of disputed Furniture under a limit of its own. The letter's line for Jewellery ends with those words, though the next line cuts the furniture. A customer could read them as about the whole claim.
4. **Agreed items can hide an item that was left out.** Take 51 items of £100, of which 49 are agreed, an excess of £10 and an offer of £4,990. No departure is listed, though leaving out either disputed item pays the offer. The page does say that this wasn't tried.
5. **Space removes a second item.** In *Burst pipe*, click Remove on Carpets, and press Space, as if to scroll. Television goes too, with no notice, as its Remove button now has the focus. In a sorted table, the second item may be many rows away.
6. **Two tabs that save at the same instant lose a change,** as README.md says, and neither gives a notice. That happened on every try, but not with the saves 50 ms apart, so a person is unlikely to meet it.

## 2027-01-08, a second review, at c7f9916

Two more bugs were found. Both are small, and neither is in the arithmetic. The code hasn't changed since the review above, so its bugs and points still stand. All of this was seen in the built page, in Chromium.

### What was tried

- 538 random actions with the mouse and keys, at three widths: adding, editing and removing in a sorted table, changing terms, dragging cards, replaying from a dot or a row, Undo and Redo. After each, the saved case, the clauses and each item's payment agreed with a model that was written for this review.
- The ticket's cases 1 and 6, and case 7 but for its file. The copied and the downloaded letter match the one on the screen, and it prints dark on white from dark mode.
- Storage that's full or blocked, *New case* and *Open file* during a replay, the list of suggested categories, limits with no items, and editing the last of 400 sorted items.
- Files with repeated fields, fractions of a penny, the wrong encoding, markup in a name, or a category called `__proto__`.
- 400 items with a limit each, and 2,000 under 100 limits. Nothing took over 4 seconds.

### Bugs

1. **A click is lost if it comes straight after typing a long name.**
   - Input: in a window 1,280 to 1,920 pixels wide, press *New case*. Enter the customer `Mr and Mrs Okafor-Lindqvist`. Type the insurer `Harbourside Mutual Insurance Society`, and with the caret still there, click *Agreed*. Then add a lamp of £500 with 20% wear.
   - Right answer: the box is ticked, and £500.00 is paid. That's what happens if Tab is pressed before the click.
   - What it did: the form moved down during the click, the box stayed empty, and £400.00 was paid. Only the empty box and the missing mark show it. A click on *Add item* is lost in the same way. At 1,024 pixels, `Mrs Okafor` is long enough.
2. **A limit that's given twice is refused if it's spelled the same both times.**
   - Input: open a file that holds `{"settlement_case":{"items":[{"name":"Print","category":"Art","claimed":90000}],"limits":{"Art":50000,"Art":50000}}}`. The page doesn't write such a file, but someone who mends one by hand could.
   - Right answer: it opens, and pays £500.00. README.md says that "a limit that's given twice for the same amount is one limit", and with `"art"` for the second it does open.
   - What it did: refused the file. A saved case with such a repeat "can't be read", and an example is shown in its place.

### For the owner to decide

1. **Ctrl+Z after adding an item can change the offer instead.** In *Burst pipe*, type the offer as `4,000.00`, add an item with Enter, and press Ctrl+Z three times. The item stays, and the offer's field goes back to 3,970.00, which is saved on leaving it. In a field, those keys are the browser's own undo, and the only sign is that the focus moves there.
2. **The letter can round "about 72.5%" down to 72%.** Take a carpet of £10,000, a sum insured of £29,000, a full value of £40,001 and an offer of £7,200, and choose *Cover rounded*. The true part is 72.498%, so the sum is right. But a customer who checks it will expect 73%.
3. **The letter can name "Chair (item 3)", though its list has no numbers.** Take a chair of £300, a table of £500, a chair of £200, an excess of £50 and an offer of £750, and choose the departure. The page's list has no numbers either, and can be sorted.
4. **Undo goes back 1,000 changes at most.** README.md says that changes can be undone until the page is reloaded. After 1,005, the first five couldn't be.
