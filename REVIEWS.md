# Reviews

Bugs 1 to 5 below, and the exact tie, have been fixed. The owner has left the other points as they are.

## 2027-01-08, at 4b2ea4c

I found two small bugs, and none in a score, a ranking, a ceiling or the rules for her earlier offer.

### What I tried

All of it was on the built page, in Chromium.

- **200 random trips (721 cards) against a separate model in exact fractions,** over all the units and currencies, with orders, budgets and limits. The order, scores, bags, quantities, totals and rulings all agreed. Five of 289 ceilings were 0.01 of a peso or a rupiah low, which is rounding.
- **Offers:** the same one twice, cancelled, emptied, agreed, in new terms, at her ceiling, and through an Undo and a new currency.
- **Half-filled forms:** continued after other changes, two new lots at once, and two tabs changing the same lot, order, estimates or rates.
- **Odd input:** numbers in four browser languages, years from 1 to 20270, markup and emoji in names, a huge budget, double taps, and 200 lots (2 s to open, 1 s for a tap).
- **Storage:** full, cut short, and a browser that's killed while a grower is looking.

I didn't try a real tablet, another browser, or moving to a newer release.

### Bugs, worst first

**1. A half-filled offer comes back without its "They've agreed" tick.**

- Input: on a first visit, tap **Make an offer** on El Mirador, type 5.90 and tick **They've agreed**. Reload, tap **Continue**, and **Save**.
- Right answer: README.md says that a half-filled form is kept through a reload. So the box is still ticked, their price becomes $5.90, and "El Mirador comes first", as it does without the reload.
- What it did: the 5.90 came back with the box empty, and nothing said that the tick was lost. It was saved as a plain offer, and the verdict stayed "La Esperanza comes first".
- The earlier offer outlasts the agreement too. Save Q480 and Q500 for La Esperanza, type 510, tick, reload, continue and save. The grower sees "Our earlier offer: Q500" and "Your price: Q520", and should see no earlier offer and Q510. If the tick was her only change, no half-filled form is listed at all.

**2. The grower's screen scrolls on a tablet when the farm's name takes two lines.**

- Input: order 2,000 bags. Add "Asociación de Productores de Café de Planadas", with the grower "María Fernanda Rodríguez Gutiérrez" and the coffee "Washed Caturra and Colombia", at COP 2,950,000 per 125 kg carga of parchment. Offer 2,750,000 and then 2,850,000, and tap **Show grower**.
- Right answer: it fits without scrolling, as the ticket asks. Cooperatives often have names that long.
- What it did, in each language: at 1180 by 820 it scrolls by 21px, though the buttons are just in view. At 1024 by 768 it scrolls by 50px, and the bottom 30px of the language buttons and **Hold to go back** are cut off. "Finca El Paraíso" fits at both sizes.

### For the owner to decide

I saw each of these. They look deliberate, or hard to avoid, but they could hurt her.

- **Only her exact ceiling is kept from a grower, and only while it's her ceiling.** Offer La Esperanza Q544.99, which is held back, and then Q540. The slip has no earlier offer, which departs from the ticket, and could tell a grower who heard Q544.99 what it was. Now count in euros. The ceiling moves to Q544.72, and the slip says "Our earlier offer: Q544.99", though that offer was never shown. An offer of her "Sure to win" price, Q214.01, is shown too.
- **The comparison can get in front of a grower in two ways.** If the browser is killed just after **Show grower**, the page reopens on the comparison, with a rival's name, for about 70 ms before the slip comes back. If storage is full, a second tab shows the comparison and its ceilings.
- **"They have" keeps its number in a new unit.** With 2,000 bags ordered, a green lot that has 500 lb is ruled out. Restate its $6.25 a pound as $625 a quintal, and it has 500 quintals and comes first. Only the hint beside the field changes.
- **Work on a sample goes with her first lot.** Give La Esperanza a new price, coffee and offer, and add a lot. It's removed with the other samples, and after a reload there's no Undo.
- **A sample that she renames keeps its offers.** Offer La Esperanza Q480 and Q500 to try the page, and then change its farm and grower to real ones. That grower is told "Our earlier offer: Q480".
- **A damaged trip can't be got back from the page.** With the saved text cut short, she gets the samples and a warning, and one tap on a weight removes the warning.

## 2027-01-08, a second look, at 165db15

I found three more bugs, and a wider case of bug 2. Two of them lose something that she has entered. The code hasn't changed since the review above, so its bugs are still open, and I've numbered on from them.

### What I tried

All of it was on the built page, in Chromium, where the review above didn't look.

- **The advice, on 400 random trips, against a separate model in exact fractions** that tries each reading across its scale. That covered 387 marked measurements, 305 targets as they're worded, 131 verdicts that no one measurement could change, 166 "Sure to win" prices, and the ranges. Three trips differed, by rounding alone. Two "Sure to win" prices were 0.01 of a rupiah high, and one exact tie was broken the other way (see below).
- **Moving to a newer release:** from three earlier ones to this, and from this to a trial one, with an old tab left open. Saved lots came through, and the new release then opened without a signal.
- **Opening it** with no signal at `index.html` or with a query, with a server that never answers (3 s), by the Back button while a grower is looking, and in a tab that had been frozen.
- **Touches, a mouse and keys:** letting go of **Hold to go back** over the comparison, double taps on Save, Remove and Discard, Undo over an open form, and four Undos at once.
- **Forms:** fields filled out of order, half a date, 21 ways to write an offer, and a stage changed while another tab sets the yield.
- **The rest:** three time zones, the table's second page, and the slip at 13 sizes.

I didn't try a real tablet or another browser.

### Bugs, worst first

**3. Choosing a new lot's stage erases the yield that she has typed, and the wrong lot can win.**

- Input: add "Rival" at L8,800 per 46 kg quintal of parchment. Add "Santa Rosa" at L8,400 per 46 kg quintal with a **Yield as green** of 70, but miss **Of**. Tap **Save**, which says that **Of** is required. Choose parchment, and **Save**.
- Right answer: Santa Rosa costs $6.35 a bag, its ceiling is L7,897.43, and "Rival comes first", as when the stage is chosen before the yield. She gave only one stage, so the 70 can't have been meant for another.
- What it did: it emptied the yield, three rows below, with no message, and used her usual 78%. It said "Santa Rosa comes first", at $5.94 a bag and up to L8,799.99. That's L902.56 a quintal too much.
- A saved yield goes the same way if she picks the wrong stage and puts it right before saving. Give Los Pinos a yield of 70, edit it, choose cherry and then parchment, and save. Its stage is unchanged, and its yield has gone.

**4. A tab that's left open across a release stops saving, and once its notice is dismissed, says nothing more.**

- Input: open this release, and add a lot. Serve a newer one whose lots have one more field, and save an offer in a second tab. Close that, and save an offer in the first tab, which says "Your changes couldn't be saved on this device." Tap **Dismiss**, add three lots, and reload. It's the same with 5bbd3fd as the old release and this as the new, if the new tab has saved an earlier offer.
- Right answer: each lot is saved, or she's told that it wasn't. With full storage, the notice does come back at the next save.
- What it did: each form closed and each lot got its card, with no notice. After the reload all three had gone, and no half-filled form was listed. The one notice didn't say that a reload would get it saving again.

**5. The Dismiss button on that notice is white on white.**

- Input: fill the site's storage, as test/full_storage.py does, and save an offer. Bug 4 shows it too.
- Right answer: it can be read, since the page is meant for the sun, and README.md gives text a contrast of 7 to 1.
- What it did: the label is #fcfaf6 on #ffffff, so the button looks like a blank square. At 1180 by 820 the notice hides the Cost and Moisture weights, and **Français** on the grower's screen, until she guesses what the square is for.

**More on bug 2: the grower's screen scrolls with short names too.**

- Input: case 3 of the ticket, with the tablet on its side.
- Right answer: it "fits a tablet without scrolling".
- What it did: it needs 745 to 771px of height, and the tests allow it a tablet's whole screen, with no address bar. It scrolls by 17px at 1133 by 744, which is all of a small tablet's screen. It scrolls by 21px at 1180 by 746 and by 51px at 1024 by 694, which allow 74px for a browser's bars. At 1280 by 664 and 960 by 600, all of its buttons are out of view.
- A long offer does it as well. With 2,000 bags and an earlier offer, COP 2,850,000.50 scrolls by 76px at 1180 by 820, and no button is in view.

### For the owner to decide

I saw each of these. They look deliberate, or hard to avoid, but they could hurt her.

- **A new bag size changes how much cost matters.** "A cheap bag" and "A dear bag" stay at $5 and $9. Change only the size, from 340 g to 1,000 g, and all four samples score below 0. El Mirador falls from second to last, and Las Nubes's ceiling goes from Q2,182.50 to Q4,198.78. A new currency does convert those two ends.
- **Her date to arrive by can pass without a word.** It starts 90 days after her first visit, and is only shown in **Estimates**. With one that's nine months old, as it would be next season, no lot earns anything for its arrival. The advice was "It stays first only if it arrives by May 9, 2026".
- **A rate of 4.100 pesos is taken as 4.1,** though that's how 4,100 is written in Colombia. A bag then costs $2,954.18. The form does question "4,100", and refuses a price of "8.400".
- **Her offer can stand above their price.** Offer La Esperanza Q500, and then lower their price to Q450. The slip says "Our offer Q500" and "Your price: Q450", with no warning to her first.
- **A slow double tap on a form's button can move a weight.** At 1024 by 768, two taps 0.4 s apart on the **Save** of Estimates add a bean to Blend fit, and on a lot's **Remove** take one from Taste. At 0.3 s the second tap is ignored.
- **Rounding can give an exact tie to the later lot,** though README.md gives it to the first. Set a great cup of 92 and 30 days late. Add a lot that cups at 85 and is 10 days late, and then one at the same price that cups at 84 and is on time. The second is "a hair ahead".
