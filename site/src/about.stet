// An answer for anyone who suspects that the face is just a drawing.
import widgets/dialog

pub view About() {
  var is_open = false

  <button class="link about" on.click={@is_open = true}>"Where does the face come from?"</button>
  if @is_open {
    <dialog.Dialog aria-labelledby="about-title" on.close={@is_open = false}>
      <div class="stack">
        <h2 id="about-title">"Where the face comes from"</h2>
        <p>
          "A ringing disc doesn't shake evenly. Each of its tones is a standing wave, which leaves "
          "some places almost still. The sieve knows nothing about a fleck but how hard it trembles."
        </p>
        <p>
          "Flaws in the casting split each overtone into two tones, a hair apart. As those slip in "
          "and out of step, the ear hears a beat, and the still places wander to and fro. The hammer "
          "closes the gap, and then they have nowhere to go."
        </p>
        <p>
          "The mould isn't innocent, though. Its halves match, and it leaves its seams, bubbles and "
          "two grains of slag just where the waves are likely to make a face of them."
        </p>
        <button on.click={@is_open = false}>"Back to the gong"</button>
      </div>
    </dialog.Dialog>
  }
}
