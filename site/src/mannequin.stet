// The figure, drawn as an artist's wooden mannequin.
import ./outlines { Side, flatten, limb }
import ./points { Point }
import ./pose { Arm, Leg, Pose }

// `children` are the props, which are drawn behind all but the far leg.
pub view Mannequin(pose: Pose, side: Side, children: view()) {
  live unit = pose.unit
  live is_kneeling = pose.near_leg.points_back()

  if side == :side {
    <g class="far"><LowerLeg leg={pose.far_leg} unit={@unit} side={side}/></g>
    children()
    <Trunk pose={pose} side={side}/>
    if @is_kneeling {
      <LowerLeg leg={pose.near_leg} unit={@unit} side={side}/>
    }
    <Thigh leg={pose.near_leg} unit={@unit} side={side}/>
    if not @is_kneeling {
      <LowerLeg leg={pose.near_leg} unit={@unit} side={side}/>
    }
    <g class="hip"><Pin at={pose.near_leg.hip} unit={@unit} side={side}/></g>
  } else {
    children()
    <Thigh leg={pose.far_leg} unit={@unit} side={side}/>
    <Thigh leg={pose.near_leg} unit={@unit} side={side}/>
    <Trunk pose={pose} side={side}/>
    // A kneeler's shins are hidden behind the thighs.
    if not @is_kneeling {
      <LowerLeg leg={pose.far_leg} unit={@unit} side={side}/>
      <LowerLeg leg={pose.near_leg} unit={@unit} side={side}/>
    }
    <Pin at={pose.far_leg.knee} unit={@unit} side={side}/>
    <ArmShape arm={pose.far_arm} unit={@unit} side={side}/>
  }
  <g class="knee"><Pin at={pose.near_leg.knee} unit={@unit} side={side}/></g>
  <ArmShape arm={pose.near_arm} unit={@unit} side={side}/>
}

view Trunk(pose: Pose, side: Side) {
  live spine = pose.spine
  live unit = pose.unit
  live girth = if side == :side { @unit } else { @unit * 1.3 }
  live ribs = @spine.waist.toward(@spine.chest, 0.22)
  live shoulder = pose.near_arm.shoulder

  <Bone from={@spine.chest} to={@spine.head} radii={(@unit * 0.46, @unit * 0.4)} side={side}/>
  <Bone from={@spine.base} to={@spine.waist} radii={(@unit, @girth * 0.86)} side={side}/>
  if side == :front {
    <Bone from={pose.far_leg.hip} to={pose.near_leg.hip} radii={(@unit, @unit)} side={side}/>
    <Bone
      from={@shoulder.mirrored()}
      to={@shoulder}
      radii={(@unit * 0.5, @unit * 0.5)}
      side={side}
    />
  }
  <Bone from={@ribs} to={@spine.chest} radii={(@girth * 0.9, @girth * 1.12)} side={side}/>
  <Head pose={pose} side={side}/>
}

view Head(pose: Pose, side: Side) {
  live unit = pose.unit
  live crown = pose.spine.neck.toward(pose.spine.head, 1.2)
  live chin = pose.spine.neck.toward(pose.spine.head, 0.75) + Point { x: @unit * 0.14 }
  live eye = @crown.toward(@chin, 0.6) + Point { x: @unit * 0.48, z: @unit * 0.38 }

  <Bone from={@crown} to={@chin} radii={(@unit * 0.96, @unit * 0.84)} side={side}/>
  <ClosedEye at={@eye} side={side}/>
  if side == :front { <ClosedEye at={@eye.mirrored()} side={side}/> }
}

view ClosedEye(at: Point, side: Side) {
  <path class="eye" d="M {flatten(at, side).pair()} m -15 0 q 15 14 30 0"/>
}

view Thigh(leg: Leg, unit: F64, side: Side) {
  <Bone from={leg.hip} to={leg.knee} radii={(unit, unit * 0.62)} side={side}/>
}

view LowerLeg(leg: Leg, unit: F64, side: Side) {
  <Bone from={leg.heel} to={leg.toe} radii={(unit * 0.42, unit * 0.22)} side={side}/>
  <Bone from={leg.knee} to={leg.ankle} radii={(unit * 0.62, unit * 0.38)} side={side}/>
}

view ArmShape(arm: Arm, unit: F64, side: Side) {
  live wrist = arm.elbow.toward(arm.hand, 0.82)
  live fingers = arm.hand + Point { x: unit * 0.55, y: -unit * 0.2, z: arm.hand.z * 0.08 }

  <Bone from={arm.shoulder} to={arm.elbow} radii={(unit * 0.52, unit * 0.4)} side={side}/>
  <Bone from={arm.elbow} to={@wrist} radii={(unit * 0.4, unit * 0.28)} side={side}/>
  <Bone from={@wrist} to={@fingers} radii={(unit * 0.3, unit * 0.24)} side={side}/>
  <Pin at={arm.shoulder} unit={unit} side={side}/>
  <Pin at={arm.elbow} unit={unit * 0.8} side={side}/>
}

view Bone(from: Point, to: Point, radii: (F64, F64), side: Side) {
  <path class="bone" d={limb(flatten(from, side), radii.0, flatten(to, side), radii.1)}/>
}

view Pin(at: Point, unit: F64, side: Side) {
  live spot = flatten(at, side)

  <circle class="pin" cx={@spot.x.round()} cy={@spot.y.round()} r={unit * 0.15}/>
}
