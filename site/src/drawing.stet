// A scene drawn to scale from the side and from the front, like a joiner's plan.
import ./dimension { Dimension }
import ./lengths { centimeters }
import ./mannequin { Mannequin }
import ./marks { Marks }
import ./outlines { Side, Spot }
import ./postures { Joint }
import ./prop_shape { PropShape }
import ./scene { Scene }
import ./wording

// The paper is 900 units wide, and the floor is this far down it.
const floor = 950.0

// A tall sitter on a chair is drawn smaller, so as to fit.
fn zoom(scene: Scene) -> F64 {
  min(0.86, 860.0 / (scene.pose.spine.head.y + scene.pose.unit * 1.4))
}

pub view Drawing(scene: Scene, sore: [Joint] = []) {
  live top = -F64(scene.heights.seat)

  <div
    class="drawing"
    role="img"
    aria-label="{scene.setup.posture.label}: {wording.summary(scene.setup)}"
  >
    <Elevation scene={scene} side={:side}>
      <Dimension
        from={Spot { x: -290.0, y: 0.0 }}
        to={Spot { x: -290.0, y: @top }}
        label={centimeters(scene.heights.seat)}
        nudge={Spot { x: -20.0, y: @top / 2.0 - 55.0 }}
      />
      <Marks scene={scene} side={:side} sore={sore}/>
    </Elevation>
    <Elevation scene={scene} side={:front}>
      <Marks scene={scene} side={:front} sore={sore}/>
    </Elevation>
  </div>
}

// `children` are drawn on top, in the scene's own millimeters.
pub view Elevation(scene: Scene, side: Side, children: view() = view() {}) {
  live scale = zoom(scene)
  live mat = scene.mat()
  live shift = if side == :side { 110.0 } else { 0.0 }
  live origin_y = floor - (@mat?.height else 0.0) * @scale

  <svg class="elevation" data-side={side.name} viewBox="0 0 900 1000" aria-hidden="true">
    <circle class="halo" cx="450" cy="500" r="400"/>
    <path class="floor" d="M 10 {floor} H 890"/>
    <g
      class="scene"
      style.--zoom="{@scale}"
      transform="translate({450.0 - @shift * @scale} {@origin_y}) scale({@scale})"
    >
      if @mat is some(piece) {
        <g transform="translate({@shift} 0)"><PropShape piece={piece} side={side}/></g>
      }
      <Mannequin pose={scene.pose} side={side}>
        <g class="seat">
          for i, piece in scene.seat_pieces(side) key i { <PropShape piece={piece} side={side}/> }
        </g>
        <g class="support">
          for i, piece in scene.support_pieces(side) key i {
            <PropShape piece={piece} side={side}/>
          }
        </g>
      </Mannequin>
      children()
    </g>
  </svg>
}
