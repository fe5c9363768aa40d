// The visitor's own hammer, and a line on what the blow that's showing did.
import icons { Icon }
import ./bronze/point { Point, Spot }
import ./bronze/tuning { sourest }
import ./bronze/visitor { good_place }
import ./clock
import ./gong
import ./hammering
import ./picture/chalk { chalk_radius }
import ./viewport
import ./wording { blow_in_words }

pub var is_on = false

// The overtone that the visitor's next blow would work on.
live target = gong.mix.chosen() else sourest(hammering.blows, clock.struck)

live good_places = gong.pairs.map(good_place)

pub live chalk: Spot? = if @is_on and clock.beats[Int(@target)] > 0 {
  @good_places[Int(@target)]
} else {
  none
}

// When one of the visitor's blows was last refused.
var refused_at: clock.Reading? = none

live is_tired = @refused_at is some(refusal)
  and not clock.has_jumped_since(refusal)
  and (clock.landed_since(refusal) is none or allow_time_to_read.running)

// A refusal doesn't stop the smith, whose next blow would take the line back at once.
action allow_time_to_read() {
  restart if running

  await sleep(2s)
}

// Strikes at this pixel of the stage, if it's on the disc.
pub fn strike(x: F64, y: F64) {
  point = viewport.lens.point_at(x, y)
  if point.radius() > 1.0 { return }
  if hammering.strike(clock.struck, landing_place(point), @target) {
    clock.go_to(clock.struck + 1)
  } else {
    @refused_at = clock.reading
    allow_time_to_read()
  }
}

fn landing_place(aim: Point) -> Spot {
  center = @chalk else return aim.spot()
  is_in_ring = aim.distance_to(center.point()) * viewport.lens.radius <= chalk_radius
  if is_in_ring { center } else { aim.spot() }
}

fn take_back() {
  if hammering.take_back() is some(from) { clock.return_to(from) }
}

pub fn turn_off() { @is_on = false }

pub view Striking() {
  <div class="striking">
    // The smith's blows come too fast to be read aloud.
    <p class="outcome" aria-live={if clock.pace == :hammering { "off" } else { "polite" }}>
      if @is_tired {
        "Your arm is tired. Take a blow back."
      } else if clock.showing is some(blow) {
        {blow_in_words(blow)}
      }
    </p>
    <div class="arm">
      <button class="small" aria-pressed={@is_on} on.click={@is_on = not @is_on}>
        <Icon name={icons.gavel}/> "Strike it yourself"
      </button>
      <button class="small ghost" disabled={not hammering.can_take_back} on.click={take_back()}>
        <Icon name={icons.undo_2}/> "Take it back"
      </button>
    </div>
  </div>
}
