// Shows where each measurement is taken, on a figure that follows the sliders.
import ./dimension { Dimension }
import ./drawing { Elevation }
import ./figure { Body, fit }
import ./lengths { centimeters }
import ./outlines { Spot, flatten }
import ./props { Shelf, Stock }
import ./scene { Scene, scene }
import ./setups { Setup }
import ./trials { Answers, Trial, heights }

// The chair is just high enough to leave the thighs level, and the figure sits up straight.
fn posed_for_the_tape(setup: Setup, body: Body) -> Scene {
  var shelf = Shelf()
  shelf.set(:chair, Stock { count: 1, thickness: body.shin - body.hip_radius(), sink: 0 })
  shelf.set(:mat, Stock { ..shelf.stock(:mat), count: 0 })
  upright = Trial { setup, heights: heights(setup, shelf), answers: Answers { slumps: false } }
  scene(setup, shelf, fit(body, [upright]))
}

pub view MeasuringGuide(body: Body) {
  live on_chair = posed_for_the_tape(Setup { posture: :chair, seat: [:chair] }, body)
  live on_floor = posed_for_the_tape(Setup { posture: :cross_legged, seat: [] }, body)
  live knee = flatten(@on_chair.pose.near_leg.knee, :side)
  live raised = flatten(@on_floor.pose.near_leg.knee, :front)

  <div
    class="drawing"
    role="img"
    aria-label="Where to measure the thigh, the shin and the knees' lift"
  >
    <Elevation scene={@on_chair} side={:side}>
      <Dimension
        from={flatten(@on_chair.pose.near_leg.hip, :side)}
        to={@knee}
        label={centimeters(body.thigh)}
        nudge={Spot { x: -20.0, y: -42.0 }}
      />
      <Dimension
        from={Spot { x: @knee.x + 90.0, y: @knee.y }}
        to={Spot { x: @knee.x + 90.0, y: 0.0 }}
        label={centimeters(body.shin)}
        nudge={Spot { x: 135.0, y: 0.0 }}
      />
    </Elevation>
    <Elevation scene={@on_floor} side={:front}>
      <Dimension
        from={Spot { x: @raised.x + 20.0, y: @raised.y + F64(body.knee_radius()) }}
        to={Spot { x: @raised.x + 20.0, y: 0.0 }}
        label={centimeters(body.knee_lift)}
        nudge={Spot { x: 0.0, y: F64(body.knee_lift) / 2.0 + 50.0 }}
      />
    </Elevation>
  </div>
}
