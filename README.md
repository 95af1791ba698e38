# Coffee Lots at the Farm

A page for a small roaster who is standing among drying beds with a tablet. It compares the lots that she has been offered, and shows the most that she could pay for each before another wins. It has no server. What she enters stays in her browser, and after one visit it opens without a signal.

It's written in Stet, whose pages are experimental, and it has only been tried in Chromium. `stet run --watch` serves it, and `stet release` writes it to site/dist/.

## Using it

1. It opens on four made-up lots, each marked "Sample". They go when you save your first lot, or tap **Clear samples**. **Add a lot** just as it's quoted: as cherry, parchment or green, in any of 10 units and 18 currencies.
2. Enter your own **Estimates** and **Rates**. The ones that it starts with are rough samples.
3. Weight what matters to you, from no beans to five. In **Your order**, give any of the bags that you need, your budget and your limits. Lots that can't meet it are ruled out.
4. Read each lot's ceiling, "Comes first up to", in its grower's own terms. Hatching means that something isn't measured, and yellow means that measuring it could change your choice. Tap a row to enter it.
5. **Make an offer**, and tap **Show grower**. They can read it in English, Spanish, Portuguese or French. Hold the button in the corner to go back.

## Her order

- **Every part is optional,** but a budget needs bags. Bags, and a lot's **They have**, are whole numbers from 1 to 1,000,000. An empty **They have** means enough.
- **She buys the fewest whole units** that make her bags, after the lot's yield and her roasting loss. The landed total is what the grower gets for those, plus milling and freight on all the green that they yield. It's rounded up to the cent once, and leaves out bagging. None of this changes a score or its range.
- **A lot is ruled out** if they have less than she'd buy, its landed total is over budget, or a reading is past her limit. Exactly at a limit passes, and so does a missing reading. Such lots stand last, by score, with every reason on their cards. They never come first, or move another's ceiling or advice.
- **A ceiling is the highest price at which the lot meets her order and comes first,** so paying it never takes her over budget. The card says that the budget sets it if a cent more would be over. A lot that's only over budget has a ceiling, and one that's out for another reason has none, and says "Out at any price".
- **The advice keeps within her limits.** A missing reading that could rule out the leader is always advised, ahead of any other. No lot is "Sure to win" while one could rule it out.
- **With bags and an offer, a grower sees the quantity** and what it comes to at her offer. That's what she'd buy, or all that they have if that's less. They never see her budget, her limits or a landed total, or that their lot is ruled out.

## Her earlier offer

- **Each lot remembers one earlier offer.** When she saves a different offer, higher or lower, it's the one that's replaced, whether or not she showed it. Saving the same amount, cancelling or leaving the form half-filled changes nothing.
- **The grower sees it below her offer,** as "Our earlier offer: Q480", and her offer form names it. The quantity and total go by her present offer, and it changes no score, ranking or advice.
- **It's forgotten** when she empties her offer, saves with **They've agreed** ticked, or changes the lot's currency, unit or stage. It lasts through any other change, a reload and an Undo. Older trips have none.
- **It's left off the grower's screen while it's exactly her ceiling,** unless that's their own price, since they must never see her ceiling. The rest of the slip is shown, the lot still remembers it, and her offer form tells her why.

## Keeping what she enters

- **A yield belongs to a stage.** One that's typed before any stage goes with the first that she chooses. Any other stage empties it, and the form says so beside the stage. Going back to its own stage in that form brings it back, even after a reload, unless she has typed another. Green has no yield, so if that's her first choice, the yield is emptied until she chooses cherry or parchment.
- **A half-filled form saves just what it would have without a reload.** That includes the **They've agreed** tick, even if it's her only change, which agrees to nothing until she saves. An offer that an earlier version kept opens unticked.
- **The comparison says that her changes aren't saved for as long as that's true,** in a strip along the top that stays in view and can't be dismissed. It goes when a save works. The grower's screen says so in a line among its buttons.
- **A tab that's out of date stops saving,** so as not to damage what another has saved. That's one left open across a release that saves more, or one that had unsaved changes when another tab saved. A reload gets it saving again, and loses those changes.

## The rules that it keeps

These are proved for every input, in site/src/rules/. A *slip* is what a grower is shown. A lot's *ceiling* is its "Comes first up to" price, with its rivals at their asking prices and half marks for whatever isn't measured.

| Rule | Where |
|-|-|
| The same offer costs and scores exactly the same whatever unit or currency it's quoted in, going by the page's table of units and her rates. | scoring.stet |
| Adding or removing a lot never reorders the others. Those that are ruled out stand last, by score. | ranking.stet, trip.stet |
| Of two lots that meet her order and whose bags cost exactly the same, the one added first wins unless the other's weighted marks really come to more. That goes by exact fractions, on any scales and from any stage. | ties.stet |
| What she's told to buy fills her bags, and one unit less wouldn't, going by the table of units and the yield that's used. The grower gets that many times their price. | purchase.stet |
| A lot is ruled out just when there's a reason to give for it. An order changes no score or range, and with none, only the scores count. | ruling.stet |
| A lot that's ruled out isn't in the advice. It moves no other lot's ceiling, "Sure to win" or target, and has no say in which measurements are advised or which rivals could win. | doubt.stet |
| Adding a lot removes the others just when they're all samples, and **Clear samples** removes just the samples. Neither removes or changes a lot of her own. | samples.stet, trip.stet |
| Adding a lot never mixes samples with her own lots, unless they were mixed already. The notice about samples is called for just when they're mixed. | samples.stet |
| A slip depends only on their farm, name, coffee and price, her offer and earlier offer, and a quantity. No rival's name or price, nor her budget or limits, can get onto it unless she types it there. The other lots, her budget and her limits only affect whether the slip is held back, or its earlier offer left off.‡ | trip.stet, slip.stet |
| A slip has a quantity just when she has given an offer and bags. It's what she'd buy, or all that they have if that's less. | trip.stet, slip.stet |
| A lot's slip is held back just when her offer is exactly her ceiling, and isn't the grower's own price.‡ | trip.stet |
| A slip has its own lot's earlier offer, in that lot's terms. It's left off just when it's exactly her ceiling, and isn't the grower's own price.‡ | trip.stet |
| Changing a lot can only give it an earlier offer that was already saved for it, in the same currency, unit and stage. A different offer makes the one that it replaces the earlier one. Emptying the offer, agreeing or changing those terms forgets it, and no other change to the lot touches it. | trip.stet |
| Earlier offers change no score, range, ceiling or ranking. Nor do they change which lots are ruled out or could win, or what she's advised to measure. | earlier_offers.stet |
| A ceiling is exact to the cent. The lot meets her order and comes first at every price up to it, and at none above. | ceiling.stet |
| A lot is "Out at any price" just when they have too little, or a reading is past her limit. It only comes first at "any price" if she has no budget, it's first now, and either no rival meets her order or cost has no weight. | ceiling.stet |
| At no price up to a ceiling is the landed total over her budget. Working out that total is only tested, apart from its rounding. | ceiling.stet, purchase.stet |
| A score has a range just when something that has weight is unmeasured, and no measurement can move it outside that range. | scoring.stet |
| Every missing measurement that could by itself win or lose its lot first place is in the advice, and the lot comes first just when the reading meets the target that's given. | gaps.stet, doubt.stet |
| Each measurement in the advice is missing, belongs to a lot of this trip, and is listed once. One reading would put its lot first, and another wouldn't. The one exception is a leader that any reading would unseat, which can only happen if her highest moisture is under 9%.† | gaps.stet, doubt.stet |
| No reading rules out the leader unless its measurement was advised, and none that meets a target rules its lot out. | gaps.stet |
| If "No missing measurement could change that", the same lot is first however any of them turn out. | doubt.stet |
| If only "several together" could, no one reading changes the winner, and no rival can win but those that are named or counted. Each of those really could.† | doubt.stet |
| At any price up to "Sure to win", a lot meets her order and comes first however the measurements turn out. | doubt.stet |
| Changing a lot leaves the other lots, the estimates, the scales and the weights as they were. | trip.stet |
| A changed lot is kept as she entered it, apart from its earlier offer and three rules. An agreed offer becomes its price. A new currency, unit or stage withdraws its offer. A new farm or grower makes a sample her own. | trip.stet |
| Undo puts a removed lot back once, and as it was. Only its own freight can differ, and only if her currency has changed since. | trip.stet, converting.stet |
| A new currency of her own leaves her lots and her order as she entered them, apart from a lot's own freight and the budget's amount. New rates alone always take effect, and leave the lots' prices and offers, and her estimates, scales, weights and order, as they were. | converting.stet |

† These two need her date to arrive by, plus her days late, to fall before the year 10000. The form's refusal of a later one is only tested, and a date that an earlier version saved isn't migrated, or checked until she next saves her estimates.

‡ Only the exact ceiling is kept back, as it stands when she taps **Show grower**. An offer that's a cent away is shown, and so is one that used to be her ceiling, or is her "Sure to win" price. Nothing proves that a grower can't guess her ceiling, as one might who heard an offer and then sees it left off.

The proofs take her estimates, and the readings that she has already entered, to be right. Most say nothing of a call that panics. They stop at the rules' functions, so these are only tested:

- **The sums.** That's the weight of each unit, the steps from farm to bag, the landed total, the shape of each scale, weighing the marks into a score, and converting her costs and budget to another currency. The proofs would hold with a wrong pound, so tests compare these with answers that were worked out separately.
- **That rounding can't swap scores that are over a millionth of a point apart.** The mark for cost is the only one that's rounded, and it's compared with exact fractions, on cost scales as narrow as a cent.
- **Which side of a limit passes,** each reason's figures, and saying that the budget sets a ceiling.
- **What the forms and Undo hand to the rules,** such as whether she ticked that an offer is agreed, a new lot having no earlier offer, or a sample that's put back replacing its twin.
- **Opening a trip that an earlier version saved.** It has all of its lots and no earlier offers, and a sample whose grower she had changed is her own.
- **Listing and continuing half-filled forms.** Of those that an earlier version kept, a new lot and a lot's details, offer and reading are tested, and the rest have only been tried by hand. Every control of every form is changed, and saved with and without a reload. A yield is followed through stages and reloads in random orders.
- **The first four ceilings being in view** at 1180 by 820, when no notice or half-filled form is listed and the names fit on one line. That's tried with up to sixty lots, with and without an order.
- **The grower's screen fitting any window from 960 by 600, or 600 by 880 upright,** in each language, with any offer, an earlier offer and a quantity. That goes for a farm's name of up to 50 characters, and a grower and a coffee of up to 40 each, in ordinary words. Longer names may scroll, and no text is ever cut short. test/slip_fit.py tries 39 windows, with names at the limit, the longest figures and very wide fonts. The picture shrinks to make room.
- **All that's drawn, worded or saved,** and the order of the advice. That includes the grower's screen having nothing on it but the slip and its buttons, even after a reload or in another tab. If the site's storage is full, the screen also says that nothing could be saved. A reload still keeps the slip (test/full_storage.py), but other tabs show the comparison. If the browser is killed, the page can reopen on the comparison for an instant before the slip comes back.
- **The warning that her changes aren't saved.** It's tried after each kind of change with the storage full or not, and against a real newer release (test/old_tab.py). test/full_storage.py checks that it's in view at five sizes, and that every control is clear of it or can be scrolled clear.
- **Reading it in the sun.** test/sunlight.py measures both screens, each form, a draft, a toast, an emptied yield, the notices about samples, another tab's change and unsaved changes, a long chart, ruled-out lots, a slip with a quantity, an earlier offer and the empty page, at the sizes of a tablet either way up and a phone.
  - Text has a contrast of at least 7 to 1, and icons, bars and the edges of fields 3 to 1, unless they're disabled.
  - Type is at least 16px. The winner, the lots' names, the ceilings and a grower's offer are at least 24px, or 20px for a figure of millions. Controls are at least 48px across.
  - In dark mode each is light, and not a pixel in the window changes, even if the browser darkens pages by itself. A browser that's made to darken them on a device in light mode still does.
- **Opening without a signal.** test/offline.py visits once, stops the server and restarts the browser. It then finds her lots, opens the forms, makes an offer and shows it, both at the top of a site and in a folder. Opening a newer release without a signal has only been tried by hand.

The limits on each number are checked at run time, as she saves a form and as her saved trip is read. So is that no two saved lots share an id.

`stet prove --thorough` and `stet test --thorough --scripts` check all of this. The scripts need Python 3 and Chromium, and test/old_tab.py runs `stet`. Nobody has tried the page on a real tablet in real sun, and no native speaker has checked the translations.

## Where the brief was silent

- **The scales are fixed,** and she sets their ends. No lot is scored against another. Moisture gets full marks from 10 to 11%, and none at 8 or 13%.
- **Cost keeps counting past the ends of its scale,** or a good enough lot would win at any price. So a score can be below 0 or above 100.
- **What isn't measured gets half marks** for the ranking and the ceiling. Its range runs from no marks to full marks.
- **A tie goes to the lot that was added first,** and ceilings and advice follow that. It's exact for lots whose bags cost the same. Where bags cost different amounts, scores within a millionth of a point may go either way.
- **Lots are ranked by their asking prices.** An offer only counts once she ticks that it's agreed, and it's withdrawn if the lot's currency, unit or stage changes.
- **Samples that stand beside her own lots count against them,** as they can after an Undo or once she has made one her own. A notice above the verdict says so for as long as that's true.
- **Undo lasts ten seconds.** After that a removed lot or sample is gone.
- **Undo converts a lot's own freight** if she has changed her currency since removing it. If that would be over 1,000,000, the lot comes back with her usual freight, and she's told.
- **An offer is never filled in for her.** If it's exactly her ceiling, or has become so, it's held back, and **Show grower** opens the offer for her to change. One that's a cent away is shown.
- **Only the tick counts as agreeing.** Offering just what they ask, or changing their price to her offer, keeps the earlier offer.
- **Lots from one farm** are named by their coffee too, or else by a number.
- **A half-filled form is kept** through a reload, until she saves it or leaves by Cancel or Escape. It's listed by what it's for, and **Continue** opens it, even from another tab. If its lot has gone, or its currency or terms have changed, it's only listed for her to read or discard. An earlier version didn't record the currency of a draft of her estimates, or the terms of a draft of a lot's details, so a change to those doesn't stop her from continuing one that it kept.
- **Up to six lots are charted whole.** With more, the chart begins with the first five, and one tap shows the rest. The advice likewise names twelve rivals, and counts any others until she asks for them.
- **A new currency of her own** converts her costs and her budget to the nearest cent. That can move a ceiling a little, swap two lots that are nearly level, or move one across her budget. It's refused if the budget would round to nothing.
- **A new bag size leaves the ends of her cost scale as they were.** That changes how much cost matters, so she should set **A cheap bag** and **A dear bag** again.
- **They have keeps its number** if the lot's unit or stage changes, as the price does. The form says which unit it's counted in. It only counts once she gives bags.
- **A lot that has too little** still shows her whole order on its card and in the offer form. Only the grower's screen goes by what they have.
- **A limit that no reading can be past,** such as a lowest cup of 60, sends her to measure nothing.
- **With a highest moisture under 9%,** no reading that she allows earns half marks. If any reading would unseat the leader, it's still advised, and the advice says so.
- **A grower doesn't see her readings,** such as her cupping score.
- **There's no PIN.** The grower's screen stops a stray touch, but anyone who holds the button gets back to the comparison.
- **There's no export.** If her saved trip can't be read, the warning goes at her next change, and the old text is kept where only a programmer could get it.
- **Prices go to the cent,** from 0.01 to 100,000,000. One that has been rounded into another unit is a slightly different offer. A lot whose ceiling is higher still "comes first even at" 100,000,000.

## Stet's parts

It uses the starter's look, dialog, toasts, drafts, icons and extra/data_table. These might have fitted, and were left:

- extra/data_table for the lots themselves, since each lot is a column and not a row. It draws "From farm to bag".
- drafts' own list, UnsavedDrafts, since it can't name a form or open one. drafts still keeps what's typed. It can't put back a new lot from before its form last gained a field, so earlier_drafts.stet does.
- extra/sortable, since the order is worked out and never dragged.
- tooltips, since a tablet has no hover.
- menus and combobox, since the lists are short and a tablet's own picker suits a thumb.
- tabs, since each form reads as one page.
- range_slider, since a thumb that's scrolling would move it.
- extra/undo, since only a removal needs undoing, and a toast does that.
