// Coffee lots at the farm: a roaster's comparison of the lots that she has been offered.
import ./views/comparison { Comparison }

view Page() {
  // Dark mode can't be read in the sun, so the page stays light.
  <div class="light"><Comparison/></div>
}
