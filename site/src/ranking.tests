import ./figure { Body }
import ./helpers { setup, shelf_of }

fn best_for(body: Body, posture: Posture? = none) -> Setup? {
  var fitting = Fitting()
  fitting.profile.body = body
  ranked(fitting).first_where(option => posture is none or posture == option.setup.posture)?.setup
}

test "an average sitter starts on one firm cushion" {
  expect best_for(Body {}) == setup(:burmese, [:firm_cushion])
}

test "tight hips start on a bench, and a higher one for long legs" {
  expect best_for(Body { knee_lift: 280 }) == setup(:bench, [:low_bench])
  expect best_for(Body { thigh: 500, shin: 580, knee_lift: 280 }) == setup(:bench, [:high_bench])
}

test "a chair gets a footrest for short legs, and a cushion for long ones" {
  expect best_for(Body { thigh: 370, shin: 430 }, posture: :chair)
    == setup(:chair, [:chair], support: :flat_cushion)
  expect best_for(Body { thigh: 500, shin: 580 }, posture: :chair)
    == setup(:chair, [:chair, :flat_cushion])
}

test "an empty shelf has nothing to offer" {
  expect ranked(Fitting(shelf: shelf_of([]))).is_empty()
}
