// Marks the figure where something is wrong.
import ./outlines { Side, flatten }
import ./points { Point }
import ./postures { Joint }
import ./scene { Scene }

pub view Marks(scene: Scene, side: Side, sore: [Joint]) {
  live leg = scene.pose.near_leg

  if scene.symptoms.has(:gap) { <Hollow scene={scene} side={side}/> }
  if scene.symptoms.has(:slump) and side == :side {
    <path
      class="plumb"
      d="M {flatten(scene.pose.spine.base, side).pair()} v {-scene.pose.unit * 8.6}"
    />
  }
  if scene.symptoms.has(:numbness) {
    foot = flatten(@leg.heel.toward(@leg.toe, 0.6), side)
    <g class="tingle">
      for radius in [60, 88] { <circle cx={foot.x} cy={foot.y} r={radius}/> }
    </g>
  }
  for joint in sore {
    spot = flatten(place_of(joint, scene), side)
    <circle class="sore" data-joint={joint.name} cx={spot.x} cy={spot.y} r="62"/>
  }
}

fn place_of(joint: Joint, scene: Scene) -> Point {
  match joint {
    :ankle => scene.pose.near_leg.ankle
    :knee => scene.pose.near_leg.knee
    :hip => scene.pose.near_leg.hip
    :back => scene.pose.spine.waist - Point { x: scene.pose.unit * 0.6 }
  }
}

// The empty space under a knee, an ankle or a foot.
view Hollow(scene: Scene, side: Side) {
  live x = flatten(scene.resting_point(), side).x

  <ellipse class="hollow" cx={@x} cy={-scene.heights.support} rx="85" ry="16"/>
}
