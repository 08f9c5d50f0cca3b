// What the user asks of a plan, apart from the design itself.
import ./design { Spacing }

// The least distance between two cuts, in micrometres.
pub type Gap = Int where 1000 <= it <= 1_000_000

pub const usual_gap = 20_000

pub data Rules {
  gap: Gap = usual_gap,
  is_nested: Bool = false,
  is_one_way: Bool = false,
  curve_spacing: Spacing? = none,  // The most that marks may be apart on a curved edge.
}
