// Lays a few pieces on a board, one after another, each at its first place. It keeps making small
// changes to their order and to which way round they go, and keeps the best layout that it meets.
import random
import ./board { Board, Pin }
import ./place { Place }
import ./point

// A piece that may go either way round goes whichever starts first.
type Way = either | upright | turned

// `floors` has where the piece's first place started before any of the batch was laid, upright and
// turned. More pieces can't bring that any closer. `is_high` is the side of the roll that it
// prefers.
type Step { pattern: Int, way: Way, floors: List<Int>, is_high: Bool = false }

// A batch in some order, with the layout that comes of it.
type Trial { steps: List<Step>, pins: List<Pin>, length: Int, cost: Int }

// A few pieces have few orders, so there's no use in more tries than this for each pair of them.
const tries_per_pair = 50

// To get out of a dead end, a change is kept even if it's worse by up to this share of the batch's
// length. That falls to nothing as the effort is spent.
const max_setback = 0.01

// `effort` is how much of the board's work may be spent on changes.
pub fn lay(edit board: Board, patterns: [Int], is_one_way: Bool, effort: Int) {
  steps = patterns.map(pattern => first_step(edit board, pattern, is_one_way))
  var current = trial(edit board, steps, [], Int.max_value()) else panic("it has no limit")
  longest =
    patterns.map(pattern => board.patterns[pattern].size.x).max() else panic("there are some")
  shortest_possible = max(board.length(), longest)
  start = current.pins.map(pin => pin.place.start).min() else panic("there are some")
  setback = max_setback * F64(current.length - start)

  // The seed is fixed and no clock is read, so the same pieces always get the same layout.
  var best = current, rng = random.new(0)
  (first_work, max_tries) = (board.work, tries_per_pair * patterns.size * patterns.size)
  for tries in 0..max_tries {
    if board.work - first_work >= effort or best.length == shortest_possible { break }

    spent = max(F64(board.work - first_work) / F64(effort), F64(tries) / F64(max_tries))
    limit = current.cost + point.nearest(setback * (1.0 - spent) * rng.float())
    var changed = copy current.steps
    kept = change(edit changed, is_one_way, edit rng)
    current = trial(edit board, changed, current.pins[..kept], limit) else continue
    if (current.length, current.cost) < (best.length, best.cost) { best = current }
  }

  board.pins.extend(best.pins)
}

fn first_step(edit board: Board, pattern: Int, is_one_way: Bool) -> Step {
  turns: List<Bool> = if is_one_way { [false] } else { [false, true] }
  floors = turns.map(is_turned => board.first_place(pattern, is_turned, board.floor).start)
  Step { pattern, way: if is_one_way { :upright } else { :either }, floors }
}

// Makes one random change, and returns how many steps at the front it left alone.
fn change(edit steps: List<Step>, is_one_way: Bool, edit rng: random.Rng) -> Int {
  (one, other) = (rng.below(steps.size), rng.below(steps.size))
  match rng.below(if is_one_way { 5 } else { 7 }) {
    0 | 1 => steps.swap(one, other)
    2 | 3 => steps.insert(other, steps.remove(one))
    4 => {
      steps[one].is_high = not steps[one].is_high
      return one
    }
    else => {
      steps[one].way = Way.all[(Int(steps[one].way) + rng.between(1, 2)) % 3]
      return one
    }
  }

  min(one, other)
}

// Lays the steps that come after those whose pins are `known`, and takes them all off the board
// again. Returns none if they cost more than `limit`.
fn trial(edit board: Board, steps: [Step], known: [Pin], limit: Int) -> Trial? {
  first = board.pins.size
  board.pins.extend(known)
  for step in steps[known.size..] {
    place = place_for(edit board, step)
    board.pins.push(Pin { pattern: step.pattern, place })
  }

  length = board.length()
  pins = board.pins.split_off(first)

  // Most changes leave the last end where it was. The average rewards those that make room.
  ends = pins.map(pin => board.end_of(pin))
  cost = (ends.max() else panic("there are some")) + ends.sum() / ends.size
  if cost > limit { none } else { Trial { steps, pins, length, cost } }
}

fn place_for(edit board: Board, step: Step) -> Place {
  if step.way == :turned {
    return board.first_place(step.pattern, true, step.floors[1], step.is_high)
  }

  upright = board.first_place(step.pattern, false, step.floors[0], step.is_high)
  if step.way == :upright { return upright }

  turned = board.first_place(step.pattern, true, step.floors[1], step.is_high)
  if turned.start < upright.start { turned } else { upright }
}
