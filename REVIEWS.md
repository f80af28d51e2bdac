# Reviews

## 2027-01-08, at b7025e2

Two bugs were found, and neither is in the arithmetic. All of this was seen in the built page, in Chromium.

### What was tried

- 400 generated cases, against a model in exact fractions that was written for this review. They had agreed items, ties, zeros and amounts up to the limit. 39 had five clauses, and 113 had departures to list. Each item's payment, the first page of orders, the departures with their counts and orders, and the letter's totals all agreed.
- Odd amounts and categories, double clicks, Undo during an edit or a move, replacing a case and getting it back, two tabs, a damaged saved case, printing, and a phone's width.
- A file that's cut short, doubled, inside another, opened twice or has a byte-order mark.
- 2,000 items, which took 7 seconds to open and 4 to try in every order.

### Bugs

1. **Some styles of apostrophe or hyphen let an item past its limit.**
   - Input: in a new case, add a bike of £400 in `Children's toys`, and limit that to £500. Add a console of £400 in `Childrenʼs toys`, whose apostrophe is U+02BC, as pasted text may have.
   - Right answer: £500.00. README.md says that spellings which differ "in the style of an apostrophe or a hyphen" are one category, and the curly `’` does give £500.00.
   - What it did: paid £800.00, with no warning but a second, blank limit field. So did `Children´s toys` (U+00B4), for which the letter says that £400.00 "is within the limit of £500.00". `Hi−fi` (U+2212) gets past a limit for `Hi-fi` too.
2. **The table of orders can show 10 of 24, with no way to page on.**
   - Input: in the example *Burst pipe*, change the sum insured to 8,000. On *Every order*, set *Rows per page* to 10, and press *Undo*.
   - Right answer: all 24 orders, or buttons to reach them. README.md says that this screen shows what each order pays.
   - What it did: listed 10, with no paging buttons and no note that 14 are hidden. The findings and the dots are right, and leaving the screen and coming back shows all 24.

### For the owner to decide

1. **The letter can put a gap down to rounding that never reaches the total.** Take five items of £1,000.01 with 10% wear, a sum insured of £3,000, and an offer of £2,999.95. The nearest order ends with the sum insured, so it pays £3,000.00 whether the wear is rounded up or down. Yet the letter says that the 5p "could come from rounding". With 400 items under one limit, the page says that of £4.00. Both keep to README.md's rule.
2. **The sum insured can cut an agreed item,** as README.md says. With a ring agreed at £1,800, a watch of £500, an excess of £100 and a sum insured of £1,500, the ring is paid £1,500.00, and the letter says why. But if Sum insured comes first, the excess's step speaks of "the £1,500.00 that is agreed", in a letter that says that £1,800.00 was.
3. **"Nothing is left in dispute" can mean just one category.** Take a ring agreed at £1,800 in Jewellery, which is limited to £1,500, and £2,500 of disputed Furniture under a limit of its own. The letter's line for Jewellery ends with those words, though the next line cuts the furniture. A customer could read them as about the whole claim.
4. **Agreed items can hide an item that was left out.** Take 51 items of £100, of which 49 are agreed, an excess of £10 and an offer of £4,990. No departure is listed, though leaving out either disputed item pays the offer. The page does say that this wasn't tried.
5. **Space removes a second item.** In *Burst pipe*, click Remove on Carpets, and press Space, as if to scroll. Television goes too, with no notice, as its Remove button now has the focus. In a sorted table, the second item may be many rows away.
6. **Two tabs that save at the same instant lose a change,** as README.md says, and neither gives a notice. That happened on every try, but not with the saves 50 ms apart, so a person is unlikely to meet it.
