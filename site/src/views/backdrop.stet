// The far stars behind the map, which are only there to be looked at.
import random

data Speck { x: F64, y: F64, radius: F64, opacity: F64 }

const specks: List<Speck> = scatter()

// Half of the specks gather along a slanting band, as a galaxy's would.
fn scatter() -> List<Speck> {
  var rng = random.new(1977), scattered = List<Speck>()
  for at in 0..520 {
    x = 1200.0 * rng.float()
    y = if at % 2 == 0 { 800.0 * rng.float() } else { 640.0 - 0.4 * x + 70.0 * rng.normal() }
    radius = 0.4 + rng.float().powi(6)
    scattered.push(Speck {
      x: x.round(),
      y: y.round(),
      radius: radius.round_to(2),
      opacity: (0.2 + 0.5 * rng.float()).round_to(2),
    })
  }

  scattered
}

pub view Backdrop() {
  <svg viewBox="0 0 1200 800" preserveAspectRatio="xMidYMid slice" aria-hidden="true">
    for at, speck in specks key at {
      <circle cx={speck.x} cy={speck.y} r={speck.radius} opacity={speck.opacity}/>
    }
  </svg>
}
