// A drawing is the side that each sequin shows. One on edge counts for the side that it leans to.
import ./sequin { Face }
import ./stitches { count }

pub type Drawing = List<Face> where it.size == count

pub fn smooth() -> Drawing { List.filled(count, Face.front) }
