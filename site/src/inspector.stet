// Following one fleck, and the blows that move it.
import ./bronze/flecks { FleckId, fleck_count, fleck_homes }
import ./bronze/journey { Journey }
import ./bronze/point { Point, radius_in_microns }
import ./clock
import ./gong
import ./hammering
import ./picture/easel { Scene }
import ./picture/painter { cut_of }
import ./picture/picking { fleck_at }
import ./picture/spotlight { Spotlight }
import ./striking
import ./viewport
import ./wording { distance_in_words }

const close_up = 32.0

// This is about wide enough for all the dents that reach one fleck.
const dents_in_view = 2.6

var chosen: FleckId? = none

live homes = fleck_homes()

pub live spotlight = @chosen.map(id => Spotlight {
  journey: Journey(@homes[id], hammering.blows, clock.struck),
  cut: cut_of(id),
})

pub live movers: List<Int> = @spotlight?.journey.blows.map(lit => lit.number) else []
live landed = @movers.filter(number => number <= clock.struck)

// Picks the fleck at this pixel of the stage, if there is one.
pub fn pick(scene: Scene, x: F64, y: F64) {
  point = viewport.lens.point_at(x, y)
  choose(fleck_at(point, @homes, gong.pairs, hammering.blows, scene) else return)
}

fn choose(id: FleckId) {
  @chosen = id
  look_from(close_up)
}

fn look_from(scale: F64) {
  if @spotlight is some(spotlight) { viewport.fly_to(spotlight.journey.at, scale) }
}

pub fn let_go() {
  @chosen = none
  viewport.fly_to(Point { x: 0.0, y: 0.0 }, 1.0)
}

task let_go_of_the_old_gong {
  restart on gong.seed

  let_go()
}

pub view Inspector() {
  <section class="inspector" tabindex="-1">
    if @chosen is some(id) and @spotlight is some(spotlight) {
      <h2>"Fleck {(id + 1).with_commas()}"</h2>
      <History journey={spotlight.journey}/>
    } else {
      <h2>"One fleck"</h2>
      <p class="hint">
        if striking.is_on {
          "A touch strikes the gong for now. Stop striking, and a touch will zoom to a single fleck."
        } else {
          "Touch the gong anywhere to zoom to a single fleck, and light up every blow that moves it."
        }
      </p>
      <button class="small" on.click={choose(Random.below(fleck_count))}>"Pick one for me"</button>
    }
  </section>
}

view History(journey: Journey) {
  live millimeters = journey.at.distance_to(journey.trail[0]) * F64(radius_in_microns) / 1_000.0
  live to_come = @movers.size - @landed.size
  live is_close = viewport.scale > 8.0

  <p class="history">
    if @movers.is_empty() {
      "The hammer never touches this one."
    } else if @landed.is_empty() {
      "It lies where it was poured, with {@to_come.with_noun("blow", "blows")} to come."
    } else {
      "{@landed.size.with_noun("blow has", "blows have")} moved it {distance_in_words(@millimeters)}"
      if @to_come > 0 { ", with {@to_come} to come." } else { "." }
    }
  </p>
  <div class="blows">
    for lit in journey.blows key lit.number {
      <button
        class="plain"
        class.landed={lit.has_landed}
        aria-label="Go to blow {lit.number}"
        on.click={clock.go_to(lit.number)}
      >
        "{lit.number}"
      </button>
    }
  </div>
  <div class="row">
    <button class="small" on.click={look_from(if @is_close { dents_in_view } else { close_up })}>
      if @is_close { "See the dents" } else { "See it close" }
    </button>
    <button class="small ghost" on.click={let_go()}>"Let it go"</button>
  </div>
}
