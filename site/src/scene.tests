import ./figure { Body, fit }
import ./helpers { on_chair, on_cushion, setup, shelf_of }

fn scene_of(sat_on: Setup, shelf: Shelf = Shelf()) -> Scene {
  scene(sat_on, shelf, fit(Body {}, []))
}

test "each layer is drawn on the compressed top of the one below" {
  pieces = scene_of(setup(:burmese, [:block, :blanket, :soft_cushion])).seat_pieces(:side)
  expect pieces.map(piece => (piece.bottom, piece.height))
    == [(0.0, 75.0), (75.0, 28.0), (103.0, 111.0)]
}

test "a support is drawn under each knee" {
  drawn = scene_of(setup(:burmese, [:soft_cushion], support: :knee_cushion))
  expect drawn.support_pieces(:front).map(piece => piece.x)
    == [drawn.pose.near_leg.knee.z, drawn.pose.far_leg.knee.z]
}

test "a mat is drawn only under a floor posture, and only if the shelf has one" {
  expect scene_of(on_cushion).mat()?.height == 36.0
  expect scene_of(on_cushion, shelf: shelf_of([:firm_cushion])).mat() is none
  expect scene_of(on_chair).mat() is none
}
