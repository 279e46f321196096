// A plate from above, with a bowl for each course, clockwise from the top.
import ../../src/meal { Standing }

const half_turn = 3.141592653589793

// The radius of the plate's flat middle, in a drawing that's 100 wide.
const well = 36.0

// The words beside a plate always say the same, so screen readers skip it.
pub view PlateDrawing(courses: List<Standing>) {
  <svg class="plate" viewBox="-50 -50 100 100" aria-hidden="true">
    <circle class="rim" r="48"/>
    <circle class="band" r="44"/>
    <circle class="well" r="38"/>
    if courses.is_empty() { <text y="11">"?"</text> }
    for position, standing in courses key position {
      Bowl { x, y, radius } = bowl(position, courses.size)
      <g
        class="course-{position}"
        class.full={standing is :filled}
        class.to-check={standing is :to_check}
        class.gap={standing is :gap}
      >
        <circle class="bowl" cx={x} cy={y} r={radius * 0.9}/>
        if standing is :filled {
          <path
            class="garnish"
            d="M-1 5C-7 2-6-3-5-4C-1-3 1 1-1 5ZM0 5C0-1 3-4 6-4C7 0 4 4 0 5Z"
            transform="translate({x} {y}) rotate({position * 50}) scale({radius / 15.0})"
          />
        } else if standing is :to_check {
          <path
            class="question-mark"
            d="M-4-3C-4-8.5 4-8.5 4-3.5C4-.5 0-1 0 2.5M0 7V7.1"
            transform="translate({x} {y}) scale({radius / 15.0})"
          />
        }
      </g>
    }
  </svg>
}

data Bowl { x: F64, y: F64, radius: F64 }

// The largest bowls that fit in a ring touch their neighbors and the edge of the well.
fn bowl(position: Int, count: Int) -> Bowl {
  if count == 1 { return Bowl { x: 0.0, y: 0.0, radius: well * 0.75 } }
  half_step = half_turn / F64(count)
  radius = well * half_step.sin() / (1.0 + half_step.sin())
  angle = 2.0 * half_step * F64(position)
  Bowl { x: (well - radius) * angle.sin(), y: (radius - well) * angle.cos(), radius }
}

test "bowls stay in the well, and don't overlap" {
  count = each(2..9)
  (first, second) = (bowl(0, count), bowl(1, count))
  expect second.x.hypot(second.y) + second.radius < well + 0.001
  expect (second.x - first.x).hypot(second.y - first.y) > 2.0 * first.radius - 0.001
}
