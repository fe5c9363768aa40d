// The smith's blows, as a strip to drag through. Each has a bar as tall as the gong was sour.
import icons { Icon }
import ./forge
import ./inspector
import ./striking { Striking }
import ./wording { beat_in_words }

const strip_height = 40.0

live fastest_beat = forge.beats.max() else 0

live verdict = if @fastest_beat == 0 {
  "Every overtone is in tune"
} else {
  "The sourest overtone {beat_in_words(@fastest_beat)}"
}

live bar_heights = List.filled_by(
  forge.blow_count,
  index => 3.0 + (strip_height - 3.0) * sourness(index) / sourness(0),
)

fn sourness(struck: Int) -> F64 { F64(forge.blows[struck..].sum(blow => blow.easing)) }

// The bars of the blows after `from`, up to and including `to`.
fn bars(from: Int, to: Int) -> Text {
  var path = ""
  for index in from..to {
    path.add("M{index + 1} {strip_height}v-{@bar_heights[index].to_fixed(1)}")
  }

  path
}

pub view Timeline() {
  <section class="timeline" aria-label="The hammering">
    <div class="heading">
      <Buttons/>
      <p class="count">"Blow " <b>"{forge.struck}"</b> " of {forge.blow_count}"</p>
      <p class="verdict hint">{@verdict}</p>
    </div>
    <div class="strip">
      <svg
        viewBox="0 0 {forge.blow_count} {strip_height}"
        preserveAspectRatio="none"
        aria-hidden="true"
      >
        <path class="landed" d={bars(0, forge.struck)}/>
        <path class="to-come" d={bars(forge.struck, forge.blow_count)}/>
        for number in inspector.movers {
          <line class="lit" x1={number} x2={number} y1="0" y2={strip_height}/>
        }
      </svg>
      <input
        type="range"
        aria-label="Blow"
        min="0"
        max={forge.blow_count}
        value={forge.struck}
        on.input={forge.go_to(value)}
        on.pointerdown={if forge.pace == :hammering { forge.rest() }}
      />
    </div>
    <Striking/>
  </section>
}

view Buttons() {
  live is_hammering = forge.pace == :hammering
  live is_frozen = forge.pace == :frozen

  <div class="buttons">
    <button class="small play" on.click={if @is_hammering { forge.rest() } else { forge.hammer() }}>
      if @is_hammering {
        <Icon name={icons.pause}/> "Rest"
      } else {
        <Icon name={icons.hammer}/> "Hammer"
      }
    </button>
    <button
      class="small ghost icon"
      aria-label="Previous blow"
      disabled={forge.struck == 0}
      on.click={forge.go_to(forge.struck - 1)}
    >
      <Icon name={icons.chevron_left}/>
    </button>
    <button
      class="small ghost icon"
      aria-label="Next blow"
      disabled={forge.struck == forge.blow_count}
      on.click={forge.go_to(forge.struck + 1)}
    >
      <Icon name={icons.chevron_right}/>
    </button>
    <button
      class="small ghost"
      aria-pressed={@is_frozen}
      on.click={if @is_frozen { forge.rest() } else { forge.freeze() }}
    >
      <Icon name={icons.snowflake}/> "Freeze"
    </button>
  </div>
}
