// Points round the sitter, in millimeters: x is forward, y is up, and z is out to the side.
pub data Point { x: F64 = 0.0, y: F64 = 0.0, z: F64 = 0.0 }
pub Point is vector

pub fn Point.length(self) -> F64 { (@x * @x + @y * @y + @z * @z).sqrt() }
pub fn Point.mirrored(self) -> Point { Point { ..self, z: -@z } }
pub fn Point.toward(self, other: Point, share: F64) -> Point { self + (other - self) * share }

// A step upward that leans forward by this many degrees.
pub fn leaning(length: F64, degrees: F64) -> Point {
  Point { x: length * degrees.to_radians().sin(), y: length * degrees.to_radians().cos() }
}

// How far a bone reaches one way when it already spans `across` another way. Measurements that no
// body has can ask for more than the bone's length, and it then stretches a little.
pub fn reach(bone: F64, across: F64) -> F64 {
  max(bone * bone - across * across, bone * bone / 25.0).sqrt()
}
