import ./design { Panel }
import ./gap_check { Laid }
import ./plan
import ./sail { Sail }
import ./samples { mm, panel_of, plain_piece, rectangle }
import ./source

// Tests aren't optimized, so they search less than the command does. test/nesting.py runs that.
const test_effort = 5_000_000

// Returns the length of the layout that's found, which has to keep the rules.
fn nested_length(pieces: [Piece], roll_width: Int, rules: Rules) -> Int {
  places = arrange(pieces, roll_width, rules, test_effort)
  var length = 0
  for at, place in places {
    laid = Laid { piece: pieces[at], place }
    expect place.start >= 0 and 0 <= place.across <= roll_width - pieces[at].width
    expect not (place.is_turned and rules.is_one_way)
    for other in 0..at {
      expect gap_check.keeps_gap(
        laid,
        Laid { piece: pieces[other], place: places[other] },
        rules.gap,
      )
    }

    length = max(length, place.start + pieces[at].length)
  }

  length
}

fn panels_length(panels: [Panel], roll: Int, rules: Rules = Rules {}) -> Int {
  nested_length(panels.map(plain_piece), roll * mm, rules)
}

const mainsail_json: [u8] = embed "../test/designs/mainsail.json"
const jib_json: [u8] = embed "../examples/jib.json"

fn sail_length(json: [u8], rules: Rules) -> Int {
  sail = Sail(source.parse(json))
  nested_length(plan.make(sail).map(entry => entry.piece), sail.design.roll_width, rules)
}

test "the mainsail and the jib take no more cloth than they may" {
  expect sail_length(mainsail_json, Rules {}) <= 32_000 * mm
  expect sail_length(mainsail_json, Rules { is_one_way: true }) <= 38_000 * mm
  expect sail_length(jib_json, Rules {}) <= 6500 * mm
}

// With their gaps these take 300, 300, 200, 200 and 200 mm. Longest first, one lane would get 700.
test "the search finds an order that fills two lanes exactly" {
  strips = [280, 280, 180, 180, 180].map(length => rectangle("p", length, 100))
  expect panels_length(strips, 220) == 580 * mm
}

test "a later batch fills the room that an earlier one left" {
  sheets = List.filled(40, rectangle("p", 500, 300))
  tapes = List.filled(40, rectangle("p", 499, 80))
  expect panels_length(sheets + tapes, 400) == (40 * 520 - 20) * mm
}

test "a panel goes against the roll's upper edge, if that lets another into its hollow" {
  gallows = panel_of("p", [
    (0, 0, 0),
    (300, 0, 0),
    (300, 400, 0),
    (1000, 400, 0),
    (1000, 500, 0),
    (0, 500, 0),
  ])
  expect panels_length([gallows, rectangle("p", 680, 600)], 720, Rules { is_one_way: true })
    == 1000 * mm
}

test "every slot of a long comb is filled" {
  var corners: List<(Int, Int, Int)> = [(0, 0, 0), (2500, 0, 0)]
  for tooth in reverse 0..13 {
    corners.extend([(200 * tooth + 100, 300, 0), (200 * tooth, 300, 0)])
    if tooth > 0 {
      corners.extend([(200 * tooth, 100, 0), (200 * tooth - 100, 100, 0)])
    }
  }

  expect panels_length([panel_of("p", corners)] + List.filled(12, rectangle("p", 60, 180)), 300)
    == 2500 * mm
}
