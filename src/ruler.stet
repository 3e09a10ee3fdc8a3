// Measures a watch's margins at a block of minutes, with the plain arithmetic on vectors. The fast
// search comes here wherever a forecast won't do.
import ./rows { Count, Lane, Row }
import ./scene { Scene }
import ./sky { Sky }
import ./watch { Gauge, Watch }

// What was last measured, with a lane for each minute.
pub type Ruler {
  pub readonly minutes: Row = rows.zeros,
  pub readonly stage: Scene = Scene(),
  pub readonly margins: Row = rows.zeros,
}

pub fn Ruler.new() -> Ruler { Ruler {} }

pub inline fn Ruler.measure(
  edit self,
  sky: Sky,
  gauge: Gauge,
  watched: Watch,
  count: Count,
  minute_at: fn(Lane) -> F64,
) {
  rows.fill(edit @minutes, count, minute_at)
  @stage.look_at(sky, watched, @minutes, count)
  @fill_margins(sky, gauge, watched, count)
}

simd fn Ruler.fill_margins(edit self, sky: Sky, gauge: Gauge, watched: Watch, count: Count) {
  match watched {
    :solar_eclipse(moon) => {
      body = sky.bodies[moon]
      rows.each(count, k => {
        @margins[k] = gauge.shadow_on_home(@stage.sun.at(k), body.at(@stage.second.at(k))).reach()
      })
    }
    :lunar_eclipse(moon) => {
      body = sky.bodies[moon]
      rows.each(count, k => {
        @margins[k] = gauge.shadow_on_moon(@stage.sun.at(k), body.at(@stage.second.at(k))).reach()
      })
    }
    :double_full_moon(_, _) => rows.each(count, k => {
      @margins[k] = gauge.double_full_margin(
        watch.lit_fraction(@stage.sun.at(k), @stage.first.at(k)),
        watch.lit_fraction(@stage.sun.at(k), @stage.second.at(k)),
      )
    })
    :conjunction(_, _) => rows.each(count, k => {
      @margins[k] = gauge.conjunction_margin(@stage.first.at(k), @stage.second.at(k))
    })
  }
}
