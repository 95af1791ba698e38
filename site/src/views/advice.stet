// Points out the missing measurements that could change the choice.
import icons { Icon }
import locale
import ../rules/gaps { Gap }
import ../rules/lot { Lot }
import ../rules/target { Target }
import ../store
import ./editors

// The rest are marked on their lots, so a long list can't push the lots off the screen.
const most_listed = 2

// For the same reason, any more rivals are only counted until she asks for their names.
const most_named = 12

pub view Advice(first: Lot) {
  <div class="advice" tabindex="-1">
    match store.doubt {
      :settled => <p>"No missing measurement could change that."</p>
      :only_together(rivals) => <OnlyTogether rivals={rivals}/>
      :any_one_of(gaps) => {
        <h3>"{gaps.size.with_noun("measurement", "measurements")} could change that"</h3>
        for gap in gaps[0..min(gaps.size, most_listed)] key (gap.lot.id, gap.measurement) {
          <Errand gap={gap} is_first={gap.lot.id == first.id}/>
        }
        if gaps.size > most_listed { <p>"All of them are marked on the lots below."</p> }
      }
    }
  </div>
}

view OnlyTogether(rivals: [Lot]) {
  var names_all = false

  named = if @names_all { rivals.size } else { min(rivals.size, most_named) }
  names = rivals[..named].map(lot => store.name_of(lot)).join(" or ")
  others = match rivals.size - named {
    0 => ""
    1 => " or one other"
    else => " or one of {rivals.size - named} others"
  }

  <p>
    "No one measurement could change that, but several together could put {names}{others} first."
  </p>
  if rivals.size > most_named {
    <button aria-expanded={@names_all} on.click={@names_all = not @names_all}>
      if @names_all { "Name only the first {most_named}" } else { "Name them all" }
    </button>
  }
}

view Errand(gap: Gap, is_first: Bool) {
  outcome = if gap.target == :out_of_reach {
    "It loses first place"
  } else if is_first {
    "It stays first only"
  } else {
    "It takes first place"
  }

  <button class="errand plain" on.click={editors.open(:reading(gap.lot.id, gap.measurement))}>
    <span><b>"{errand(gap)}."</b>" {outcome} {condition(gap.target)}."</span>
    <Icon name={icons.chevron_right}/>
  </button>
}

fn errand(gap: Gap) -> Text {
  name = store.name_of(gap.lot)
  match gap.measurement {
    :cup => "Cup {name}"
    :moisture => "Test the moisture of {name}"
    :arrival => "Ask when {name} can ship"
    :fit => "Try {name} in your blend"
  }
}

fn condition(target: Target) -> Text {
  match target {
    :cup_at_least(least) => "at {least} or more"
    :moisture_between(low, high) => "from {low}% to {high}%"
    :moisture_at_most(high) => "at {high}% or less"
    :days_late_at_most(days) => {
      needed_by = store.yardstick.scales.needed_by
      "if it arrives by {locale.date(needed_by.plus_days(days) else needed_by)}"
    }
    :fit_at_least(:ideal) => "if the fit is ideal"
    :fit_at_least(least) => "if the fit is {least.name} or better"
    :out_of_reach => "at any reading, as your limit is too dry to score well"
  }
}
