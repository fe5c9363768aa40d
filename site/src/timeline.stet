// The blows, as a strip to drag through. Each has a bar as tall as the gong was sour.
import icons { Icon }
import ./bronze/blow { Blow }
import ./clock
import ./hammering
import ./inspector
import ./slider { Slider }
import ./stopping { StopButton }
import ./striking { Striking }
import ./wording { beat_in_words }

const strip_height = 40.0

live fastest_beat = clock.beats.max() else 0

live verdict = if @fastest_beat == 0 {
  "Every overtone is in tune"
} else {
  "The sourest overtone {beat_in_words(@fastest_beat)}"
}

live bar_heights = heights_of(hammering.blows)

live visitors_numbers = List
  .filled_by(hammering.strip_length, index => index + 1)
  .filter(number => hammering.blows[number - 1].is_visitors())

// A visitor can make the gong sourer than it was poured, so the tallest bar may be any of them.
fn heights_of(blows: [Blow]) -> List<F64> {
  var sourness = List.filled(blows.size, 0), so_far = 0, worst = 0
  for index, blow in reverse blows {
    so_far += blow.easing
    sourness[index] = so_far
    worst = max(worst, so_far)
  }

  sourness.map(sour => 3.0 + (strip_height - 3.0) * F64(sour) / F64(worst))
}

fn bar(number: Int) -> Text {
  "M{number} {strip_height}v-{@bar_heights[number - 1].to_fixed(1)}"
}

// The bars of the smith's blows after `from`, up to and including `to`.
fn bars(from: Int, to: Int) -> Text {
  var path = ""
  for index in from..to {
    if not hammering.blows[index].is_visitors() { path.add(bar(index + 1)) }
  }

  path
}

// On a short strip, a bar of the usual width would hang off the end.
live bar_width = min(0.55, 0.003 * F64(hammering.strip_length))

pub view Timeline() {
  <section class="timeline" aria-label="The hammering">
    <div class="heading">
      <Buttons/>
      <p class="count">"Blow " <b>"{clock.struck}"</b> " of {hammering.strip_length}"</p>
      <p class="verdict hint">{@verdict}</p>
    </div>
    <div class="strip">
      <svg
        viewBox="0 0 {hammering.strip_length} {strip_height}"
        preserveAspectRatio="none"
        stroke-width={@bar_width}
        aria-hidden="true"
      >
        <path class="landed" d={bars(0, clock.struck)}/>
        <path class="to-come" d={bars(clock.struck, hammering.strip_length)}/>
        for number in @visitors_numbers {
          <g class="visitors" class.later={number > clock.struck}>
            <path d={bar(number)}/>
            <line x1={number} x2={number} y1={strip_height} y2={strip_height}/>
          </g>
        }
        for number in inspector.movers {
          <line class="lit" x1={number} x2={number} y1="0" y2={strip_height}/>
        }
      </svg>
      <Slider
        class="blow"
        aria-label="Blow"
        min="0"
        max={hammering.strip_length}
        position={clock.struck}
        on.slide={clock.go_to(value)}
        on.grab={clock.stop_the_smith()}
      />
    </div>
    <Striking/>
  </section>
}

view Buttons() {
  live is_hammering = clock.pace == :hammering
  live is_frozen = clock.pace == :frozen

  <div class="buttons">
    <StopButton
      class="small play"
      on.press={if value.is_to_stop { clock.stop_the_smith() } else { clock.hammer() }}
    >
      if @is_hammering {
        <Icon name={icons.pause}/> "Rest"
      } else {
        <Icon name={icons.hammer}/> "Hammer"
      }
    </StopButton>
    <button
      class="small ghost icon"
      aria-label="Previous blow"
      disabled={clock.struck == 0}
      on.click={clock.go_to(clock.struck - 1)}
    >
      <Icon name={icons.chevron_left}/>
    </button>
    <button
      class="small ghost icon"
      aria-label="Next blow"
      disabled={clock.struck == hammering.strip_length}
      on.click={clock.go_to(clock.struck + 1)}
    >
      <Icon name={icons.chevron_right}/>
    </button>
    <button
      class="small ghost"
      aria-pressed={@is_frozen}
      on.click={if @is_frozen { clock.rest() } else { clock.freeze() }}
    >
      <Icon name={icons.snowflake}/> "Freeze"
    </button>
  </div>
}
