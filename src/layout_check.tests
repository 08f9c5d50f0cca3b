import ./place { Place }
import ./plan
import ./sail { Sail }
import ./samples { design_of, mm, rectangle }

test "the check refuses a layout that breaks any rule" {
  var entries = plan.make(Sail(design_of([rectangle("a", 900, 400), rectangle("b", 900, 400)], [])))
  (place, is_good) = each(
    (Place { start: 0, across: 420 * mm }, true),
    (Place { start: 920 * mm, across: 600 * mm }, true),
    (Place { start: 0, across: 420 * mm - 1 }, false),
    (Place { start: 0, across: 600 * mm + 1 }, false),
    (Place { start: 920 * mm, across: -1 }, false),
    (Place { start: -1, across: 420 * mm }, false),
    (Place { start: 920 * mm + 1 }, false),
    (Place { start: 0, across: 420 * mm, is_turned: true }, false),
  )
  entries[1].place = place
  expect is_allowed(entries, 1000 * mm, Rules { is_one_way: true }) == is_good
}
