# Old releases

This folder has what's only there to open the data of an old release. A release goes by its last commit. Each file in stored/ comes from the release in its name, so don't bring one up to date.

| Releases | What they stored | What opens it |
|-|-|-|
| Up to 269de2d | A lot that's still marked as a sample, though she changed its grower | `with_her_lots_unmarked` in old_trips.stet, and `Trip.make_own`, which has to be with its type |
| 269de2d | Half-filled estimates or details of a lot, under a name without their currency or terms | `name_in_use` in old_drafts.stet |
| Up to 7eea700 | A trip with no order, stock or quantity | The defaults of those fields |
| Up to f060be0 | A trip with no earlier offers | The defaults of those fields |
| 269de2d to 4b2ea4c | A half-filled new lot, kept whole as a `Lot` | `RefillOldNewLot` in old_drafts.stet |
| 269de2d to 4b2ea4c | A lot's half-filled details or offer, kept by the names of `Lot`'s fields | `LotEntry` and `OfferEntry` in views/, whose fields have the same names |

A half-filled new lot of today's release will need `RefillOldNewLot` too, as soon as `LotEntry` or `Lot` gains a field. That goes by the form's labels, so it has to keep the old ones if they change.
