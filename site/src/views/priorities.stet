// The roaster's weights. They're buttons and not sliders, which a thumb would move as it scrolled.
import icons { Icon }
import ../rules/scoring { Criterion, max_weight }
import ../store

pub view Priorities() {
  <section class="priorities">
    <h2>"What matters to you"</h2>
    for criterion in Criterion.all { <Stepper criterion={criterion}/> }
  </section>
}

view Stepper(criterion: Criterion) {
  weight = store.yardstick.weights.get(criterion)

  <div class="stepper">
    <span class="name">{criterion.label}</span>
    <Step criterion={criterion} step={-1} label="{criterion.label} matters less">
      <Icon name={icons.minus}/>
    </Step>
    <output class="beans {criterion.name}">
      <span class="sr-only">"{weight} of {max_weight}"</span>
      for bean in 0..max_weight { <i class.full={bean < weight}></i> }
    </output>
    <Step criterion={criterion} step={1} label="{criterion.label} matters more">
      <Icon name={icons.plus}/>
    </Step>
  </div>
}

view Step(criterion: Criterion, step: Int, label: Str, children: view()) {
  <button
    aria-label={label}
    disabled={store.yardstick.weights.stepped(criterion, step) is none}
    on.click={store.step_weight(criterion, step)}
  >
    children()
  </button>
}
