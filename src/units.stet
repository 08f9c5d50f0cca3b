// People read and write millimetres and degrees, and the program works in thousandths of them.

// With three places, a unit of these is the design file's own: a micrometre, or 0.001 degrees.
pub type Thousandths = Decimal(3)

// Returns micrometres as millimetres, exactly.
pub fn millimetres(length: Int) -> Text { Thousandths.units(length).text() }
