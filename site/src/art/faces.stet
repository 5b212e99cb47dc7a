// Features that many doodles share.
import ./sketch { Mark, Sketch, ball, curve, dot }

pub fn smile(x: F64, y: F64, reach: F64 = 7) -> Mark {
  curve([x - reach, y, x, y + reach * 0.55, x + reach, y], width: 3)
}

pub fn eyes(x: F64, y: F64, gap: F64 = 7) -> Sketch { [dot(x - gap, y), dot(x + gap, y)] }

pub fn face(x: F64, y: F64) -> Sketch { eyes(x, y) + [smile(x, y + 8)] }

pub fn googly_eye(x: F64, y: F64) -> Sketch {
  [ball(:white, x, y, 7).edged(:black, width: 3), dot(x + 2, y)]
}

pub fn googly_face(x: F64, y: F64) -> Sketch {
  googly_eye(x - 8, y) + googly_eye(x + 8, y) + [smile(x, y + 12)]
}
