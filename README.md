# Coffee Lots at the Farm

A page for a small roaster who is standing among drying beds with a tablet. It compares the lots that she has been offered, and shows the most that she could pay for each before another wins. It has no server. What she enters stays in her browser, and after one visit it opens without a signal.

It's written in Stet, whose pages are experimental, and it has only been tried in Chromium. `stet run --watch` serves it, and `stet release` writes it to site/dist/.

## Using it

1. It opens on four made-up lots, which **Clear samples** removes. **Add a lot** just as it's quoted: as cherry, parchment or green, in any of 10 units and 18 currencies.
2. Enter your own **Estimates** and **Rates**. The ones that it starts with are rough samples.
3. Weight what matters to you, from no beans to five.
4. Read each lot's ceiling, "Comes first up to", in its grower's own terms. Hatching means that something isn't measured, and yellow means that measuring it could change your choice. Tap a row to enter it.
5. **Make an offer**, and tap **Show grower**. They can read it in English, Spanish, Portuguese or French. Hold the button in the corner to go back.

## The rules that it keeps

These are proved for every input, in site/src/rules/.

| Rule | Where |
|-|-|
| The same offer costs and scores exactly the same in any unit or currency, going by the page's table of units and her rates. | scoring.stet |
| Adding or removing a lot never reorders the others. | ranking.stet, trip.stet |
| The slip that a grower is shown depends only on their farm, name, coffee and price, and on her offer. So it holds no rival's name or price, and no ceiling. | trip.stet |
| A ceiling is exact to the cent. The lot comes first at every price up to it, and at none above. | ceiling.stet |
| A score has a range just when something that has weight is unmeasured, and no measurement can move it outside that range. | scoring.stet |
| Every missing measurement that could by itself win or lose its lot first place is in the advice, and the lot comes first just when the reading meets the target that's given. | gaps.stet |
| A lot that's sure to win does win, and one that's out of the running doesn't, however the measurements turn out. | gaps.stet |

These are only tested:

- The weight of each unit, the sums from farm to bag, the shape of each scale, and converting her costs to another currency. The proofs would hold with a wrong pound, so tests compare these with answers that were worked out separately.
- All that's drawn, worded or saved, and the order of the advice. That includes the grower's screen having nothing on it but the slip and its buttons, even after a reload or in another tab.

Opening without a signal was tried once by hand. No native speaker has checked the translations.

## Where the brief was silent

- **The scales are fixed,** and she sets their ends. No lot is scored against another. Moisture gets full marks from 10 to 11%, and none at 8 or 13%.
- **Cost keeps counting past the ends of its scale,** or a good enough lot would win at any price. So a score can be below 0 or above 100.
- **What isn't measured gets half marks** for the ranking and the ceiling. Its range runs from no marks to full marks.
- **A tie goes to the lot that was added first.**
- **Lots are ranked by their asking prices.** An offer only counts once she ticks that it's agreed, and it's withdrawn if the lot's currency, unit or stage changes.
- **An offer is never filled in for her.** If she types her exact ceiling she's warned, but she can still show it.
- **A grower doesn't see her readings,** such as her cupping score.
- **The grower's screen isn't a lock.** It stops a stray touch, but anyone who holds the button gets back to the comparison.
- **Prices go to the cent,** from 0.01 to 100,000,000. One that has been rounded into another unit is a slightly different offer.

## Stet's parts

It uses the starter's look, dialog, toasts, icons and extra/data_table. These might have fitted, and were left:

- extra/data_table for the lots themselves, since each lot is a column and not a row. It draws "From farm to bag".
- extra/sortable, since the order is worked out and never dragged.
- tooltips, since a tablet has no hover.
- menus and combobox, since the lists are short and a tablet's own picker suits a thumb.
- tabs, since each form reads as one page.
- range_slider, since a thumb that's scrolling would move it.
- extra/undo, since only a removal needs undoing, and a toast does that.
