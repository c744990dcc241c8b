import random
import ../layout
import ../words/cast { robe_count }

data Flake { x: F64, drift: F64, delay: F64, robe: Int }

const flakes = scatter(70)

fn scatter(count: Int) -> List<Flake> {
  var rng = random.new(1), found = List<Flake>()
  for _ in 0..count {
    (x, drift) = (rng.float() * layout.width, rng.float() * 80.0 - 40.0)
    found.push(Flake { x, drift, delay: rng.float() * 1.8, robe: rng.below(robe_count) })
  }

  found
}

// One shower of gold and of the royals' colors, which goes inside the tree's <svg>.
pub view Confetti() {
  <g class="confetti">
    for at, flake in flakes key at {
      <g transform="translate({flake.x} 0)">
        <path
          class="robe-{flake.robe}"
          d="M0-8L5 0L0 8L-5 0Z"
          style.--drift="{flake.drift}px"
          style.animation-delay="{flake.delay}s"
        />
      </g>
    }
  </g>
}
