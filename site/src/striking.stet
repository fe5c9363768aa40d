// The visitor's own hammer, and a line on what the blow that's showing did.
import icons { Icon }
import ./bronze/point { Point, Spot }
import ./bronze/visitor { good_place }
import ./forge
import ./picture/marks { chalk_radius }
import ./viewport
import ./wording { blow_in_words }

live good_places = forge.pairs.map(good_place)

pub live chalk: Spot? = if forge.is_striking and forge.beats[Int(forge.target)] > 0 {
  @good_places[Int(forge.target)]
} else {
  none
}

// The forge's count of jumps and its blow, when one of the visitor's was last refused.
var refused_at: (Int, Int)? = none

live is_tired = @refused_at is some((jumps, struck))
  and jumps == forge.jumps
  and (struck == forge.struck or allow_time_to_read.running)

// A refusal doesn't stop the smith, whose next blow would take the line back at once.
action allow_time_to_read() {
  restart if running

  await sleep(2s)
}

// Strikes at this pixel of the stage, if it's on the disc.
pub fn strike(x: F64, y: F64) {
  point = viewport.lens.point_at(x, y)
  if point.radius() > 1.0 { return }
  if not forge.strike(landing_place(point)) {
    @refused_at = (forge.jumps, forge.struck)
    allow_time_to_read()
  }
}

fn landing_place(aim: Point) -> Spot {
  center = @chalk else return aim.spot()
  is_in_ring = aim.distance_to(center.point()) * viewport.lens.radius <= chalk_radius
  if is_in_ring { center } else { aim.spot() }
}

pub view Striking() {
  <div class="striking">
    // The smith's blows come too fast to be read aloud.
    <p class="outcome" aria-live={if forge.pace == :hammering { "off" } else { "polite" }}>
      if @is_tired {
        "Your arm is tired. Take a blow back."
      } else if forge.showing is some(blow) {
        {blow_in_words(blow)}
      }
    </p>
    <div class="arm">
      <button class="small" aria-pressed={forge.is_striking} on.click={forge.toggle_striking()}>
        <Icon name={icons.gavel}/> "Strike it yourself"
      </button>
      <button class="small ghost" disabled={forge.strike_count == 0} on.click={forge.take_back()}>
        <Icon name={icons.undo_2}/> "Take it back"
      </button>
    </div>
  </div>
}
