// What a lot's form holds. It's all in the draft, so that all of it outlasts a reload.
import editing { Draft, enter }
import ../rules/lot { Count, FarmName, Lot, Readings, Yield }
import ../rules/money { Cost }
import ../rules/price { Price, Stage }

// `stage` is none if she typed the yield before any stage, and then chose green.
pub data EmptiedYield { stage: Stage?, typed: Text, fitting: Yield? }

// Stored drafts go by these names, so don't change them (old_releases/README.md).
pub data LotEntry {
  farm: FarmName,
  grower: Text = "",
  coffee: Text = "",
  asking: Price,
  stock: Count? = none,
  readings: Readings = Readings {},
  milling_yield: Yield? = none,
  freight: Cost? = none,
  emptied_yield: EmptiedYield? = none,
  saved: Lot? = none,
}

pub fn LotEntry.new(saved: Lot) -> LotEntry {
  claim result.lot() == saved

  Lot { farm, grower, coffee, asking, stock, readings, milling_yield, freight, .. } = saved
  LotEntry { farm, grower, coffee, asking, stock, readings, milling_yield, freight, saved }
}

pub fn LotEntry.lot(self) -> Lot {
  LotEntry { farm, grower, coffee, asking, stock, readings, milling_yield, freight, .. } = self
  rest = @saved else Lot { farm, asking }
  Lot { ..rest, farm, grower, coffee, asking, stock, readings, milling_yield, freight }
}

// A yield from cherry would be far too low for parchment, so it only stands with its own stage.
// One that was typed before any stage goes with the first that has a yield.
pub fn choose_stage(edit entry: Draft<LotEntry?>, chosen: Stage?) {
  was = entry.asking.terms.stage.value()
  enter(edit entry.asking.terms.stage, chosen?.name else "")

  typed = Text(entry.milling_yield.text())
  if not typed.is_blank() {
    entry.emptied_yield.set(EmptiedYield {
      stage: was,
      typed,
      fitting: entry.milling_yield.value(),
    })

    entry.milling_yield.set(none)
  }

  emptied = entry.emptied_yield.value() else return
  if emptied.stage == chosen or (emptied.stage is none and chosen != :green) {
    written = emptied.fitting.map(it => "{it}") else emptied.typed
    enter(edit entry.milling_yield, written, shown: emptied.typed)
    entry.emptied_yield.set(none)
  }
}
