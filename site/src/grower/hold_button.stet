// A button that has to be held down, so that a stray touch can't press it.

// The fill in hold_button.css takes just as long.
const hold_time = 1500ms

pub view HoldButton(children: view(), on.held) {
  var is_down = false

  task count_down {
    run while @is_down

    await sleep(hold_time)
    await on.held()
  }

  <button
    class.down={@is_down}
    on.pointerdown={@is_down = event.button == 0}
    on.pointerup={@is_down = false}
    on.pointerleave={@is_down = false}
    on.pointercancel={@is_down = false}
    on.keydown={@is_down = event.key is " " | "Enter"}
    on.keyup={@is_down = false}
    on.blur={@is_down = false}
    on.contextmenu={event.prevent_default()}
  >
    children()
  </button>
}
