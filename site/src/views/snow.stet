// Marine snow, drifting down behind everything else.
import random

data Flake { left: Int, size: Int, seconds: Int, head_start: Int }

const flakes: List<Flake> = scatter(36)

fn scatter(count: Size) -> List<Flake> {
  var rng = random.new(1), scattered = List<Flake>()
  for _ in 0..count {
    scattered.push(Flake {
      left: rng.below(100),
      size: rng.between(2, 4),
      seconds: rng.between(40, 90),
      head_start: rng.below(90),
    })
  }

  scattered
}

pub view Snow() {
  <div class="snow" aria-hidden="true">
    for i, flake in flakes key i {
      <span
        style.left="{flake.left}%"
        style.width="{flake.size}px"
        style.animation-duration="{flake.seconds}s"
        style.animation-delay="{-flake.head_start}s"
      ></span>
    }
  </div>
}
