import ./figure { Body, fit }
import ./helpers { setup, trial }
import ./trials { Answers }

fn posed(posture: Posture, seat: Int, support: Int = 0, body: Body = Body {}) -> Pose {
  pose(fit(body, []), posture, Heights { seat, support })
}

test "the bones keep their measured lengths in every posture" {
  (posture, seat) = each(
    (Posture.burmese, 135),
    (:cross_legged, 180),
    (:astride, 180),
    (:bench, 160),
    (:chair, 450),
  )
  placed = posed(posture, seat)
  for leg in [placed.near_leg, placed.far_leg] {
    expect (leg.knee - leg.hip).length().is_near(430.0, 0.01)
    expect (leg.ankle - leg.knee).length().is_near(490.0 - 68.8, 0.01)
  }
}

test "knees rest on the floor, hang above it, or rest on their supports" {
  expect posed(:burmese, 135).near_leg.knee.y == 53.0
  expect posed(:burmese, 100).near_leg.knee.y == 53.0 + 20.0
  expect posed(:burmese, 100, support: 49).near_leg.knee.y == 53.0 + 49.0
}

test "a reported slump rolls the waist back and drops the head" {
  sat = trial(setup(:bench, [:low_bench]), Answers { slumps: true })
  (slumped, upright) = (pose(fit(Body {}, [sat]), :bench, sat.heights), posed(:bench, 160))
  expect slumped.spine.waist.x < 0.0 < upright.spine.waist.x
  expect slumped.spine.head.y < upright.spine.head.y - 30.0
}

test "kneeling always folds the knee by over 125 degrees, which is far past a chair" (body: Body) {
  figure = fit(body, [])
  for seat in 0..400 by 10 {
    if not figure.can_take(:bench, Heights { seat, support: 0 }) { continue }
    leg = posed(:bench, seat, body: body).near_leg
    slope = ((leg.hip.y - leg.knee.y) / F64(body.thigh)).asin().to_degrees()
    expect 180.0 - slope > 125.0
  }
}

test "any body on any seat can be drawn" (body: Body, posture: Posture, heights: Heights) {
  placed = pose(fit(body, []), posture, heights)
  for point in [placed.near_leg.toe, placed.far_leg.toe, placed.near_arm.elbow, placed.spine.head] {
    expect point.length().is_finite()
  }
}
