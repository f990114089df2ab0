// Tells which way a line turns. A heading is a direction, as a vector whose length is 1.
part of sewing_line

// Where the outline turns by less than 20 degrees, it counts as running straight on.
const straight_on_cosine = 0.9397

fn runs_on(heading: Vector, next: Vector) -> Bool { heading.dot(next) >= straight_on_cosine }

// How far a point is on the piece's side of the line that has this heading through `origin`.
// `inward` is 1 if the piece is on the left, and -1 for a line that's followed backward.
fn depth_of(point: Vector, origin: Vector, heading: Vector, inward: F64 = 1.0) -> F64 {
  heading.cross(point - origin) * inward
}

// The sine of 5 degrees, less a hair for rounding.
const slight_turn_sine = 0.0871

// Whether a line turns toward the piece by 5 degrees or more, as at an outside corner.
fn turns_in(heading: Vector, next: Vector, inward: F64 = 1.0) -> Bool {
  heading.cross(next) * inward >= slight_turn_sine
}
