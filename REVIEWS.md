# Reviews

## 2027-01-08, at 4b2ea4c

I found two small bugs, and none in a score, a ranking, a ceiling or the rules for her earlier offer.

### What I tried

All of it was on the built page, in Chromium.

- **200 random trips (721 cards) against a separate model in exact fractions,** over all the units and currencies, with orders, budgets and limits. The order, scores, bags, quantities, totals and rulings all agreed. Five of 289 ceilings were 0.01 of a peso or a rupiah low, which is rounding.
- **Offers:** the same one twice, cancelled, emptied, agreed, in new terms, at her ceiling, and through an Undo and a new currency.
- **Half-filled forms:** continued after other changes, two new lots at once, and two tabs changing the same lot, order, estimates or rates.
- **Odd input:** numbers in four browser languages, years from 1 to 20270, markup and emoji in names, a huge budget, double taps, and 200 lots (2 s to open, 1 s for a tap).
- **Storage:** full, cut short, and a browser that's killed while a grower is looking.

I didn't try a real tablet, another browser, or moving to a newer release.

### Bugs, worst first

**1. A half-filled offer comes back without its "They've agreed" tick.**

- Input: on a first visit, tap **Make an offer** on El Mirador, type 5.90 and tick **They've agreed**. Reload, tap **Continue**, and **Save**.
- Right answer: README.md says that a half-filled form is kept through a reload. So the box is still ticked, their price becomes $5.90, and "El Mirador comes first", as it does without the reload.
- What it did: the 5.90 came back with the box empty, and nothing said that the tick was lost. It was saved as a plain offer, and the verdict stayed "La Esperanza comes first".
- The earlier offer outlasts the agreement too. Save Q480 and Q500 for La Esperanza, type 510, tick, reload, continue and save. The grower sees "Our earlier offer: Q500" and "Your price: Q520", and should see no earlier offer and Q510. If the tick was her only change, no half-filled form is listed at all.

**2. The grower's screen scrolls on a tablet when the farm's name takes two lines.**

- Input: order 2,000 bags. Add "Asociación de Productores de Café de Planadas", with the grower "María Fernanda Rodríguez Gutiérrez" and the coffee "Washed Caturra and Colombia", at COP 2,950,000 per 125 kg carga of parchment. Offer 2,750,000 and then 2,850,000, and tap **Show grower**.
- Right answer: it fits without scrolling, as the ticket asks. Cooperatives often have names that long.
- What it did, in each language: at 1180 by 820 it scrolls by 21px, though the buttons are just in view. At 1024 by 768 it scrolls by 50px, and the bottom 30px of the language buttons and **Hold to go back** are cut off. "Finca El Paraíso" fits at both sizes.

### For the owner to decide

I saw each of these. They look deliberate, or hard to avoid, but they could hurt her.

- **Only her exact ceiling is kept from a grower, and only while it's her ceiling.** Offer La Esperanza Q544.99, which is held back, and then Q540. The slip has no earlier offer, which departs from the ticket, and could tell a grower who heard Q544.99 what it was. Now count in euros. The ceiling moves to Q544.72, and the slip says "Our earlier offer: Q544.99", though that offer was never shown. An offer of her "Sure to win" price, Q214.01, is shown too.
- **The comparison can get in front of a grower in two ways.** If the browser is killed just after **Show grower**, the page reopens on the comparison, with a rival's name, for about 70 ms before the slip comes back. If storage is full, a second tab shows the comparison and its ceilings.
- **"They have" keeps its number in a new unit.** With 2,000 bags ordered, a green lot that has 500 lb is ruled out. Restate its $6.25 a pound as $625 a quintal, and it has 500 quintals and comes first. Only the hint beside the field changes.
- **Work on a sample goes with her first lot.** Give La Esperanza a new price, coffee and offer, and add a lot. It's removed with the other samples, and after a reload there's no Undo.
- **A sample that she renames keeps its offers.** Offer La Esperanza Q480 and Q500 to try the page, and then change its farm and grower to real ones. That grower is told "Our earlier offer: Q480".
- **A damaged trip can't be got back from the page.** With the saved text cut short, she gets the samples and a warning, and one tap on a weight removes the warning.
