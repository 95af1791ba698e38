// Coffee lots at the farm: a roaster's comparison of the lots that she has been offered.
import site
import ./grower/grower_view { GrowerView }
import ./store
import ./views/comparison { Comparison }

// There's seldom a signal among the drying beds.
const config = site.Config {
  base: "./",
  offline: site.Offline { files: ["branch.svg", "icon.svg"] },
  keep_visitors_drafts: true,
}

view Page() {
  // Dark mode can't be read in the sun, so the page stays light.
  <div class="light">
    // While a grower is looking, the comparison isn't just covered. It isn't drawn at all.
    if store.shown is some(slip) {
      <GrowerView slip={slip} is_unsaved={store.is_unsaved} on.leave={store.stop_showing()}/>
    } else {
      <Comparison/>
    }
  </div>
}
