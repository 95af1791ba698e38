# Coffee Lots at the Farm

This page helps a small coffee roaster choose between the lots that she has been offered, while she stands at a farm with a tablet. Growers quote cherry, parchment or green coffee, each in their own unit and currency. The page works out what a roasted bag of each would cost, and ranks the lots by what matters to her.

A lot's **ceiling** is the most that she could pay for it and still have it come first. Its card says "Comes first up to" that price. A **slip** is the screen that she turns toward a grower. It shows their own lot and her offer, and keeps back their rivals and her ceiling.

The page has no server. What she enters stays in her browser, and after one visit it opens without a signal.

## Try it

Run `stet run --watch` in this folder, and open the address that it prints. To publish the page, `stet release` writes it to site/dist/.

A first visit opens on four sample lots, which go when you save your own. Tap **Add a lot** for each of these three, leave the other fields blank, and **Save**.

| Farm | Price | In | Per | Of | Cupping score | Moisture when dried, % | Fit with your blend |
|-|-|-|-|-|-|-|-|
| La Palma | 2950000 | Colombian pesos | 125 kg carga | parchment | 86 | 11 | Good |
| Boa Vista | 2700 | Brazilian reais | 60 kg sack | green | 84.5 | 10.5 | Ideal |
| Gatura | 210 | Kenyan shillings | kg | cherry | 88 | | Fair |

The page ranks them like this, whatever the date.

| Lot | Score | Roasted bag | Comes first up to |
|-|-|-|-|
| La Palma | 75.3 | $5.37 | COP 3,112,909.09 |
| Boa Vista | 73.9 | $5.43 | R$2,562.15 |
| Gatura | 65.0 | $6.40 | KSh 141.75 |

La Palma is her choice, unless she can bargain one of the others down to its ceiling. The page also advises her to ask when La Palma can ship, and then Boa Vista, since either date could change that. Hatching means that something isn't measured, and yellow means that measuring it could change her choice. Tap such a row to enter it.

Now tap **Make an offer** on La Palma, save 2800000, and tap **Show grower**. The slip says "Our offer COP 2,800,000". Hold the button in the corner to go back.

On a real trip, first enter your own **Estimates** and **Rates**, since the page starts with rough samples. Weight what matters to you from no beans to five, and give your bags, budget and limits in **Your order**.

## The rules

Each subject lists apart the rules that are proved, and names their files in site/src/rules/. Any other rule is at most tested, as [How far it's checked](#how-far-its-checked) explains.

### Lots and prices

- A price goes to the cent, from 0.01 to 100,000,000, in any of 10 units and 18 currencies. One that has been rounded into another unit is a slightly different offer.
- Lots from one farm are named by their coffee too, or else by a number.
- A yield belongs to a stage. One that's typed before any stage goes with the first that she chooses. Any other stage empties it, and the form says so beside the stage. Going back to its own stage in that form brings it back, even after a reload, unless she has typed another. Green has no yield, so if that's her first choice, the yield is emptied until she chooses cherry or parchment.

These are proved, in scoring.stet, trip.stet and bargaining.stet:

- The same offer costs and scores exactly the same in any unit or currency, going by the page's table of units and her rates.
- A changed lot is kept as she entered it, apart from the rules below for offers and samples. The other lots, the estimates, the scales and the weights stay as they were.

### Scores and ranking

- A lot earns marks on five fixed scales, whose ends she sets, and is never scored against another lot. Moisture gets full marks from 10 to 11%, and none at 8 or 13%. A score is the weighted marks, as points out of 100.
- Cost keeps counting past the ends of its scale, or a good enough lot would win at any price. So a score can be below 0 or above 100.
- A new bag size leaves the ends of her cost scale as they were. That changes how much cost matters, so she should set **A cheap bag** and **A dear bag** again.
- Lots are ranked by their asking prices, with half marks for whatever isn't measured. A score's range runs from no marks for that to full marks.
- A tie goes to the lot that was added first, and ceilings and advice follow that. Where bags cost different amounts, scores within a millionth of a point may go either way.

These are proved, in ranking.stet, trip.stet, proofs/ranges.stet and proofs/ties.stet:

- Adding or removing a lot never reorders the others.
- A score has a range just when something that has weight is unmeasured, and no measurement can move it outside that range.
- Of two lots that meet her order and whose bags cost exactly the same, the later only wins if its weighted marks really come to more. That goes by exact fractions, on any scales and from any stage.

### Her order

- Every part is optional, but a budget needs bags. Bags, and a lot's **They have**, are whole numbers from 1 to 1,000,000.
- **They have** only counts once she gives bags, and an empty one means enough. Like the price, it keeps its number if the lot's unit or stage changes, and the form says which unit it's counted in.
- The landed total is what the grower gets, plus milling and freight on all the green that she buys. It's rounded up to the cent once, and leaves out bagging.
- A lot is ruled out if they have less than she'd buy, its landed total is over budget, or a reading is past her limit. Exactly at a limit passes, and so does a missing reading. Its card gives every reason.
- A lot that has too little still shows her whole order on its card and in the offer form.

These are proved, in purchase.stet, ruling.stet, contending.stet, ranking.stet, doubt.stet and proofs/ruled_out.stet:

- She buys the fewest whole units that fill her bags, after the lot's yield and her roasting loss. The grower gets that many times their price.
- An order changes no score or range, and with none, only the scores count.
- A lot is ruled out just when there's a reason to give. Such lots stand last, by score, and never come first. They aren't in the advice, and move no other lot's ceiling, "Sure to win" or advice.

### Ceilings

- A ceiling is in the grower's own terms, and takes the rivals as they're ranked now. Its card says that the budget sets it if a cent more would be over. A lot whose ceiling is above the highest price "comes first even at" 100,000,000.

These are proved, in ceiling.stet and proofs/all_measurements.stet:

- A ceiling is exact to the cent. The lot meets her order and comes first at every price up to it, and at none above. So paying it never takes her over budget, and a lot that's only over budget can still have one.
- A lot is "Out at any price" just when they have too little, or a reading is past her limit.
- A lot only comes first at "any price" if she has no budget, it's first now, and either no rival meets her order or cost has no weight.
- At any price up to "Sure to win", a lot meets her order and comes first however the measurements turn out. So it has no such price while a missing reading could rule it out.

### What to measure next

- A reading that could rule out the leader is advised ahead of any other. A limit that no reading can be past, such as a lowest cup of 60, sends her to measure nothing.
- The advice names twelve rivals, and counts any others until she asks for them.
- Her date to arrive by, plus her days late, has to fall before the year 10000. The form refuses a later one, but one that an old release saved isn't checked until she next saves her estimates. The two rules marked † rely on this.

These are proved, in gaps.stet, doubt.stet, proofs/one_measurement.stet and proofs/all_measurements.stet:

- Every missing measurement that could by itself win or lose its lot first place is advised, including any that could rule out the leader. The lot comes first just when the reading meets the target that's given, so no such reading rules it out.
- Each measurement in the advice is missing, belongs to a lot of this trip, and is listed once. One reading would put its lot first, and another wouldn't.† The one exception is a leader that any reading would unseat, and the advice then says so. That can only happen if her highest moisture is under 9%, where no reading that she allows earns half marks.
- If "No missing measurement could change that", the same lot is first however any of them turn out.
- If only "several together" could, no one reading changes the winner, and no rival can win but those that are named or counted. Each of those really could.†

### Offers

- An offer is never filled in for her, and changes no score until she ticks **They've agreed** and saves. Only the tick counts as agreeing. Offering just what they ask doesn't, and nor does changing their price to her offer.
- Each lot remembers one earlier offer, which her offer form names. It lasts through a reload, and through a form that's cancelled or left half-filled.

These are proved, in bargaining.stet and proofs/earlier_offers.stet:

- An agreed offer becomes the lot's price. A new currency, unit or stage withdraws the offer.
- Saving a different offer, higher or lower, makes the one that it replaces the earlier offer, whether or not she showed it. That's forgotten when she empties her offer, agrees, or changes those terms. No other change touches it, so it's always one that was saved for this lot in these terms.
- Earlier offers change no score, range, ceiling, ranking or advice, nor which lots are ruled out or could win.

### The slip

- The grower's screen has only the slip and its buttons, even after a reload or in another tab. They can read it in English, Spanish, Portuguese or French.
- Her earlier offer is below her present one, as "Our earlier offer: Q480". The total goes by the present one.
- There's no PIN. The screen stops a stray touch, but anyone who holds the button gets back to the comparison.
- If the site's storage is full, a reload still keeps the slip, but other tabs show the comparison. If the browser is killed, the page can reopen on the comparison for an instant before the slip comes back.

These are proved, in slip.stet and trip.stet:

- A slip depends only on their farm, name, coffee and price, her offer and earlier offer for that lot, and a quantity. Unless she types it there, it can't show a rival's name or price, her budget, limits or readings, a landed total, or that their lot is ruled out.
- It has a quantity just when she has given an offer and bags. That's what she'd buy, or all that they have if that's less.
- The rest of her trip only decides whether an offer is a secret, which it is just when it's exactly her ceiling and isn't their own price. If that's her present offer, the whole slip is held back. If it's her earlier offer, only that line is left off, and the lot still remembers it.

Her offer form tells her of either, and **Show grower** opens it in place of a slip that's held back. Only the exact ceiling is a secret, as it stands when she taps. An offer that's a cent away is shown, and so is one that used to be her ceiling, or is her "Sure to win" price. Nothing proves that a grower can't guess her ceiling, as one might who heard an offer and then sees it left off.

### Samples and Undo

- Each made-up lot is marked "Sample". Samples count against her own lots if they stand beside them, as they can after an Undo or once she has made one her own.
- Undo lasts ten seconds, and after that a removed lot or sample is gone. A sample that's put back replaces its twin, if she has asked for the samples again.

These are proved, in samples.stet, trip.stet and converting.stet:

- Adding a lot removes the others just when they're all samples, so it never mixes samples with her lots unless they were mixed already. **Clear samples** removes just the samples. Neither removes or changes a lot of her own.
- A new farm or grower makes a sample her own.
- The notice about samples, above the verdict, is called for just when they're mixed with her lots.
- Undo puts a removed lot back once, and as it was. Only its own freight can differ, and only if her currency has changed since.

### Her own currency

- A new currency converts her costs and her budget to the nearest cent. That can move a ceiling a little, swap two lots that are nearly level, or move one across her budget. It's refused if the budget would round to nothing.
- Undo converts the freight of a lot that missed the change. If that would be over 1,000,000, the lot comes back with her usual freight, and she's told.

These are proved, in converting.stet:

- A new currency leaves her lots and her order as she entered them, apart from a lot's own freight and the budget's amount.
- New rates alone always take effect, and leave the lots' prices and offers, and her estimates, scales, weights and order, as they were.

### Keeping what she enters

None of these is proved.

- A half-filled form is kept until she saves it, or leaves by Cancel or Escape. It's listed by what it's for, and **Continue** opens it, even from another tab. It then saves just what it would have without a reload, including a **They've agreed** tick that was her only change.
- If its lot has gone, or its currency or terms have changed, a half-filled form is only listed for her to read or discard.
- While her changes aren't saved, the comparison says so in a strip along the top, which stays in view and can't be dismissed. It goes when a save works. The grower's screen says so in a line among its buttons.
- A tab that's out of date stops saving, so as not to damage what another has saved. That's one left open across a release that saves more, or one that had unsaved changes when another tab saved. A reload gets it saving again, and loses those changes.
- There's no export. If her saved trip can't be read, the warning goes at her next change, and the old text is kept where only a programmer could get it.
- A trip from an old release opens with all of its lots, and a sample whose grower she had changed is her own. If that release had no earlier offers, the trip has none.
- An offer that an old release kept half-filled opens unticked. One release didn't record the currency of half-filled estimates, or the terms of a lot's half-filled details, so a change to those doesn't stop her from continuing one that it kept.
- The limits on each number are checked as she saves a form, and as her saved trip is read. So is that no two saved lots share an id.

### The screens

None of these is proved.

- Up to six lots are charted whole. With more, the chart begins with the first five, and one tap shows the rest.
- The first four ceilings are in view at 1180 by 820, when no notice or half-filled form is listed and the names fit on one line.
- The grower's screen fits any window from 960 by 600, or 600 by 880 upright, in each language and with any figures. The picture shrinks to make room. That goes for a farm's name of up to 50 characters, and a grower and a coffee of up to 40 each, in ordinary words. Longer names may scroll, and no text is ever cut short.
- Text has a contrast of at least 7 to 1, and icons, bars and the edges of fields 3 to 1, unless they're disabled.
- Type is at least 16px. The winner, the lots' names, the ceilings and a grower's offer are at least 24px, or 20px for a figure of millions. Controls are at least 48px across.
- The page stays light in dark mode, and not a pixel changes, even if the browser darkens pages by itself. A browser that's made to darken them on a device in light mode still does.

## How far it's checked

`stet prove --thorough` checks the proofs, and `stet test --thorough --scripts` runs the tests, including the example above. The scripts need Python 3, Chromium and `stet`.

**A rule that's listed as proved holds for every input.** The proofs take her estimates, and the readings that she has already entered, to be right. Most say nothing of a call that panics.

**The proofs stop at the rules' functions, so these are only tested:**

- The sums are compared with answers that were worked out separately, since the proofs would hold with a wrong pound. That covers the weight of each unit, the steps from farm to bag, the landed total apart from its rounding, the shape of each scale, weighing the marks, and converting her currency. The millionth of a point is tried on cost scales as narrow as a cent.
- Tests alone check which side of a limit passes, each reason's figures, saying that the budget sets a ceiling, and the order of the advice.
- Page tests check all that's drawn, worded or saved, and what the forms and Undo hand to the rules, such as the tick, or a new lot having no earlier offer. They change every control of every form with and without a reload, follow a yield through stages in random orders, make each kind of change with the storage full, and draw up to sixty lots.
- Trips and half-filled forms that old releases stored are opened and finished. An old half-filled order has only been tried by hand.

The scripts in test/ try the built page in Chromium:

- sunlight.py measures both screens, each form and the notices, on a tablet either way up and on a phone.
- slip_fit.py tries 39 windows, with names at the limit, the longest figures and very wide fonts.
- full_storage.py checks at five sizes that the warning is in view, and that every control can be scrolled clear of it.
- old_tab.py leaves a tab open across a real newer release.
- offline.py makes and shows an offer with the server stopped and the browser restarted, at the top of a site and in a folder. Opening a newer release without a signal has only been tried by hand.

Stet's pages are experimental, and this one has only been tried in Chromium. Nobody has tried it on a real tablet in real sun, and no native speaker has checked the translations.

## The code

| In site/src/ | What's there |
|-|-|
| rules/ | The rules are plain functions, each with its own claims. |
| rules/proofs/ | These proofs tie several rules together, and none of them runs. |
| store.stet | This holds the trip, and saves it. |
| views/ and grower/ | These draw her screen and the grower's. |
| old_releases/ | This opens what old releases stored, and [its README](site/src/old_releases/README.md) says which piece serves which. |
| helpers.tests | The page's tests share these steps. |

It uses Stet's starter look, dialog, toasts, drafts, icons and extra/data_table. These parts might have fitted, and were left:

- extra/data_table draws "From farm to bag", but not the lots themselves, since each lot is a column and not a row.
- drafts keeps what's typed, but its own list, UnsavedDrafts, can't name a form or open one.
- extra/sortable isn't needed, since the order is worked out and never dragged.
- tooltips need a hover, which a tablet doesn't have.
- menus and combobox suit long lists. These are short, and a tablet's own picker suits a thumb.
- tabs would split a form that reads as one page.
- range_slider would move under a thumb that's scrolling.
- extra/undo isn't needed, since only a removal needs undoing, and a toast does that.
