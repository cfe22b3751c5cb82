// Finds a motion that keeps some gauges at zero, takes others no higher and doesn't go against the
// loads, however nearly the gauges depend on each other.
//
// Each gauge that may not rise gets a pull that fades as its gap opens, with pull * gap = 1, and
// every column is tethered by a very weak spring. So no force is ever large, and no gauge has to be
// switched on or off. A free motion drifts until the tethers stop it, much further than any other
// can.
import math
import ./band { Factor, Gauge, Term, add, read }

// The square root of a tether's stiffness. A free motion drifts by about 1 / tether.
const tether = 1e-13

// A motion may stray from the gauges' limits by this share of its size. It's little more than
// rounding, because a slight kink times a small load can make a motion seem all but free.
const stray_share = 1e-12

// A motion that strays by a share s opens a gap of about 1 / s. So only one that counts as free can
// open a gap this wide.
const wide_gap = 1e9

// A step uses up at most this share of any pull or gap.
const step_share = 0.9

// It takes some 5 to 50 steps. If rounding keeps it from settling, the motion so far is judged.
const most_steps = 200

// `fixed` and `capped` have to suit a `Factor`.
pub data Limits {
  column_count: Size,
  fixed: List<Gauge>,    // These have to stay at zero.
  capped: List<Gauge>,   // These may fall, but not rise.
  against_loads: Gauge,  // This may not rise either, and may have terms in any columns.
}

// Returns the readings that may not rise: the capped gauges', and then that against the loads.
fn Limits.rises(self, motion: [F64]) -> List<F64> {
  @capped.map(gauge => read(gauge, motion)) + [read(@against_loads, motion)]
}

// There's one for each of `rises`, in the same order. That reading is its pull less its gap, and
// both are always above zero.
data Tension { pull: F64 = 1.0, gap: F64 = 1.0 }

// A small change in the reading changes the pull by `shortfall` plus `stiffness` times that change.
fn Tension.stiffness(self) -> F64 { @pull / (@pull + @gap) }
fn Tension.shortfall(self) -> F64 { (1.0 - @pull * @gap) / (@pull + @gap) }

// Returns a motion that opens every gap that can open freely, or none if no gap can.
pub fn Limits.drift(self) -> List<F64>? {
  var place = List.filled(@column_count, 0.0), tensions = List.filled(@capped.size + 1, Tension {})
  for _ in 0..most_steps {
    @step(edit place, edit tensions)
    if tensions.all(tension => (tension.pull * tension.gap).is_near(1.0, 0.01)) { break }
  }

  // A motion that's almost free has drifted a little too. This leaves that out, by asking how the
  // drift would go on if the tethers were weaker still. Any gap that would shrink is closed first.
  // If that closes a wide gap, it would leave out a free motion too, so the drift is kept whole.
  tethered = place.map(part => part * tether * tether)
  var has_closed_wide = false
  loop {
    motion = @respond(tensions, tethered, loads_pull: 0.0)
    excess = @rises(motion).map(rise => max(rise, 0.0))
    stray = norm(@fixed.map(gauge => read(gauge, motion)) + excess)
    if stray < stray_share * norm(motion) {
      return if has_closed_wide { place } else { motion }
    }

    var has_closed = false
    for at, edit tension in tensions {
      if excess[at] > 0.0 and tension.gap > 1.0 {
        has_closed_wide = has_closed_wide or tension.gap > wide_gap
        tension = Tension {}
        has_closed = true
      }
    }

    if not has_closed { return none }
  }
}

// Takes one of Newton's steps toward balance, or as much of it as keeps pulls and gaps above zero.
fn Limits.step(self, edit place: List<F64>, edit tensions: List<Tension>) {
  var unbalanced = place.map(part => -part * tether * tether)
  for gauge in @fixed { add(edit unbalanced, gauge, -read(gauge, place)) }
  pulls = tensions.map(tension => tension.pull + tension.shortfall())
  for at, gauge in @capped { add(edit unbalanced, gauge, -pulls[at]) }
  path = @respond(tensions, unbalanced, loads_pull: pulls[@capped.size])

  var changes = List<Tension>(), share = 1.0
  for at, rise in @rises(path) {
    tension = tensions[at]
    change = Tension {
      pull: tension.shortfall() + rise * tension.stiffness(),
      gap: tension.shortfall() - rise * tension.gap / (tension.pull + tension.gap),
    }

    used = max(-change.pull / tension.pull, -change.gap / tension.gap)
    if used * share > step_share { share = step_share / used }
    changes.push(change)
  }

  for column, part in path { place[column] += share * part }
  for at, change in changes {
    tensions[at].pull += share * change.pull
    tensions[at].gap += share * change.gap
  }
}

// Returns the movement that balances the forces, and `loads_pull` on the gauge against the loads.
// That gauge would fill the band, so it's solved for separately, by Sherman and Morrison's formula.
fn Limits.respond(self, tensions: [Tension], forces: [F64], loads_pull: F64) -> List<F64> {
  weighted = List.filled_by(@capped.size, at => {
    weight = tensions[at].stiffness().sqrt()
    @capped[at].map(term => Term { ..term, value: weight * term.value })
  })

  factor = Factor(@column_count, @fixed + weighted, tether)
  gauge = @against_loads
  var unit_pull = List.filled(@column_count, 0.0)
  add(edit unit_pull, gauge, 1.0)
  (movement, give) = (factor.solve(forces), factor.solve(unit_pull))
  stiffness = tensions[@capped.size].stiffness()
  pull = (loads_pull + stiffness * read(gauge, movement)) / (1.0 + stiffness * read(gauge, give))
  List.filled_by(@column_count, column => movement[column] - pull * give[column])
}

fn norm(parts: [F64]) -> F64 { math.dot(parts, parts).sqrt() }
