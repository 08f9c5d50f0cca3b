// Turns an end-to-end layout into a nested one. The search proposes, and the check decides.
import parallel
import ./cutting_order
import ./layout { Entry, cloth_length }
import ./layout_check { is_allowed, keeps_the_rules }
import ./rules { Rules }
import ./search

// With more to choose from, the search may miss a layout that it finds when nothing may turn. So
// that one is always looked for too, at the same time.
pub fn shorter_of_two_searches(entries: [Entry], roll_width: Int, rules: Rules) -> List<Entry> {
  claim is_nesting_of(result, entries, roll_width, rules)
  claim is_as_short(
    result,
    search_and_check(entries, roll_width, Rules { ..rules, is_one_way: true }),
    rules,
  )

  if rules.is_one_way { return search_and_check(entries, roll_width, rules) }

  (free, one_way) = parallel.both_complete(
    () => search_and_check(entries, roll_width, rules),
    () => search_and_check(entries, roll_width, Rules { ..rules, is_one_way: true }),
  )
  if cloth_length(one_way) < cloth_length(free) { one_way } else { free }
}

// The search works in floats, on simpler outlines, so an exact check has the last word. If that
// refuses the proposal, the entries stay where they are.
pub fn search_and_check(entries: [Entry], roll_width: Int, rules: Rules) -> List<Entry> {
  claim is_nesting_of(result, entries, roll_width, rules)

  proposal = unchecked_proposal(entries, roll_width, rules, search.usual_effort)
  if is_allowed(proposal, roll_width, rules) { proposal } else { entries }
}

// Either nothing has moved, or the same pieces are in places that keep the rules.
spec fn is_nesting_of(nested: [Entry], entries: [Entry], roll_width: Int, rules: Rules) -> Bool {
  nested.size == entries.size
    and (every at, entry in nested { is_only_moved(entry, entries[at]) })
    and (identical(nested, entries) or keeps_the_rules(nested, roll_width, rules))
}

pub spec fn is_as_short(nested: [Entry], one_way: [Entry], rules: Rules) -> Bool {
  identical(nested, one_way)
    or (not rules.is_one_way and cloth_length(nested) <= cloth_length(one_way))
}

// Returns the same entries, with the places that the search proposes for those that are cut.
pub fn unchecked_proposal(
  entries: [Entry],
  roll_width: Int,
  rules: Rules,
  effort: Int,
) -> List<Entry> {
  claim result.size == entries.size
  claim every at, entry in result { is_only_moved(entry, entries[at]) }

  order = cutting_order.of(entries)
  places =
    search.arrange(order.map(placed => entries[placed.panel].piece), roll_width, rules, effort)
  var moved = copy entries
  for step, placed in order { moved[placed.panel].place = places[step] }

  moved
}

spec fn is_only_moved(entry: Entry, before: Entry) -> Bool {
  identical(entry.piece, before.piece)
    and entry.flags == before.flags
    and (entry.place is none) == (before.place is none)
}
