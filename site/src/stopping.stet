// A button that stops the smith, and does something else when he isn't working. He may finish
// during a press, so what a press means is settled as it begins.
import ./clock
import ./reaction

pub data Press { is_to_stop: Bool, click_count: Int }

live seems_at_work = clock.pace == :hammering or reaction.is_pending

pub view StopButton(children: view(), on.press: Press, ...button) {
  var is_pointer_to_stop = false
  var is_space_to_stop = false

  fn press_key(event: KeyEvent) {
    if event.key == " " and not event.repeat { @is_space_to_stop = @seems_at_work }

    // Enter clicks as it goes down, and would again at each repeat.
    if event.key == "Enter" and event.repeat { event.prevent_default() }
  }

  fn click(click_count: Int) {
    // A key's click has no count.
    began_to_stop = if click_count > 0 {
      replace(edit @is_pointer_to_stop, false)
    } else {
      replace(edit @is_space_to_stop, false)
    }

    on.press(Press { is_to_stop: began_to_stop or @seems_at_work, click_count })
  }

  <button
    ...
    on.pointerdown={@is_pointer_to_stop = @seems_at_work}
    on.keydown={press_key(event)}
    on.blur={@is_space_to_stop = false}
    on.click={click(event.click_count)}
  >
    children()
  </button>
}
