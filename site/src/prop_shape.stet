// Draws one prop, to scale. Its colors are in prop_shape.css.
import ./outlines { Side }
import ./scene { Piece }

pub view PropShape(piece: Piece, side: Side) {
  live width = piece.width
  live height = piece.height

  <g class="prop" data-prop={piece.prop.name} transform="translate({piece.x} {-piece.bottom})">
    match piece.prop {
      :chair => <Chair width={@width} height={@height} side={side}/>
      :low_bench | :high_bench => <Bench width={@width} height={@height} side={side}/>
      :firm_cushion | :soft_cushion => {
        <Slab width={@width} height={@height} corner={@height * 0.42}/>
        for pleat in -3..=3 {
          x = F64(pleat) * @width * 0.115
          <path
            class="seam"
            d="M {x} {-@height * 0.8} q {x * 0.2} {@height * 0.3} 0 {@height * 0.6}"
          />
        }
      }
      :block => <Slab width={@width} height={@height} corner={8.0}/>
      :blanket | :mat => {
        <Slab width={@width} height={@height} corner={@height / 2.0}/>
        <path class="seam stitched" d="M {24.0 - @width / 2.0} {-@height / 2.0} h {@width - 48.0}"/>
      }
      :flat_cushion | :knee_cushion | :towel => {
        <Slab width={@width} height={@height} corner={@height / 2.0}/>
      }
    }
  </g>
}

view Slab(width: F64, height: F64, corner: F64) {
  <rect class="body" x={-width / 2.0} y={-height} width={width} height={height} rx={corner}/>
}

view Board(x: F64, y: F64, width: F64, height: F64) {
  <rect x={x} y={y} width={width} height={height} rx="6"/>
}

view Bench(width: F64, height: F64, side: Side) {
  live left = -width / 2.0

  if side == :side {
    <Board x={@left + 25.0} y={-height} width={width - 50.0} height={height}/>
  } else {
    <Board x={@left + 14.0} y={-height} width={26.0} height={height}/>
    <Board x={-@left - 40.0} y={-height} width={26.0} height={height}/>
  }
  <Board x={@left} y={-height} width={width} height={26.0}/>
}

view Chair(width: F64, height: F64, side: Side) {
  live left = -width / 2.0
  live top = -height - 400.0

  <Board x={@left} y={-height * 0.4} width={width} height={20.0}/>
  if side == :side {
    <Board x={-@left - 32.0} y={-height} width={32.0} height={height}/>
  } else {
    <Board x={@left} y={@top + 20.0} width={width} height={80.0}/>
    <Board x={-@left - 32.0} y={@top} width={32.0} height={-@top}/>
  }
  <Board x={@left} y={@top} width={32.0} height={-@top}/>
  <Board x={@left - 6.0} y={-height} width={width + 16.0} height={32.0}/>
}
