// All that one drawing shows: the posed figure, and each prop at its height under the sitter.
import ./figure { Figure }
import ./outlines { Side, flatten }
import ./points { Point }
import ./pose { Pose }
import ./props { Prop, Shelf }
import ./setups { Setup }
import ./trials { Heights, Symptom }

// A prop as it's seen from one side. `x` is its middle, and `bottom` is measured up from the mat.
pub data Piece { prop: Prop, x: F64, bottom: F64, width: F64, height: F64 }

pub data Scene { setup: Setup, shelf: Shelf, heights: Heights, pose: Pose, symptoms: List<Symptom> }

pub fn scene(setup: Setup, shelf: Shelf, figure: Figure) -> Scene {
  heights = trials.heights(setup, shelf)
  Scene {
    setup,
    shelf,
    heights,
    pose: pose.pose(figure, setup.posture, heights),
    symptoms: figure.symptoms(setup.posture, heights),
  }
}

pub table span(prop: Prop, side: Side) -> F64 {
  :mat                      | _      => 880.0
  :chair                    | _      => 420.0
  :low_bench or :high_bench | :side  => 200.0
  :low_bench or :high_bench | :front => 480.0
  :block                    | _      => 230.0
  :blanket                  | _      => 420.0
  :flat_cushion             | _      => 380.0
  :firm_cushion             | _      => 350.0
  :soft_cushion             | _      => 370.0
  :knee_cushion             | _      => 190.0
  :towel                    | :side  => 90.0
  :towel                    | :front => 420.0
}

// The mat lies under the knees as well as the seat, so it adds nothing to the seat's height.
pub fn Scene.mat(self) -> Piece? {
  if not @setup.has_mat(@shelf) { return none }
  height = @settled(:mat)
  Piece { prop: :mat, x: 0.0, bottom: -height, width: span(:mat, :side), height }
}

fn Scene.settled(self, prop: Prop) -> F64 { F64(@shelf.stock(prop).settled()) }

pub fn Scene.seat_pieces(self, side: Side) -> List<Piece> {
  x = if side == :front { 0.0 } else if @setup.posture == :chair { 20.0 } else { -30.0 }
  var pieces = List<Piece>(), bottom = 0.0
  for prop in @setup.seat {
    // A pad is folded to fit its bench.
    widest = if @setup.posture == :bench { span(:low_bench, side) } else { 420.0 }
    pieces.push(Piece {
      prop,
      x,
      bottom,
      width: min(span(prop, side), widest),
      height: @settled(prop),
    })

    bottom += @settled(prop)
  }

  pieces
}

// The part of the leg that should rest on the floor, or on a support.
pub fn Scene.resting_point(self) -> Point {
  leg = @pose.near_leg
  match @setup.posture.family {
    :crossed => leg.knee
    :kneeling => leg.ankle
    :seated => leg.ankle.toward(leg.toe, 0.4)
  }
}

pub fn Scene.support_pieces(self, side: Side) -> List<Piece> {
  prop = @setup.support else return []
  x = flatten(@resting_point(), side).x
  whole = Piece { prop, x, bottom: 0.0, width: span(prop, side), height: @settled(prop) }
  if @setup.supports().size == 1 {
    return [if side == :side { whole } else { Piece { ..whole, x: 0.0 } }]
  }

  half = Piece { ..whole, width: min(whole.width, 210.0) }
  if side == :side { [half] } else { [half, Piece { ..half, x: -x }] }
}
