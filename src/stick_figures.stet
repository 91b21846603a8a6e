// The dancing couples that stand above their names.
import markup
import ./drawing { Drawing }
import ./style { color_of }

// A stick figure, in a couple that's 80 wide and 68 high.
data Figure { head: (Int, Int), limbs: Text }

// A leader and a follower, in each of the poses.
const poses: List<(Figure, Figure)> = [
  (
    Figure {
      head: (23, 14),
      limbs: "M25 23L28 41L22 53L13 62M28 41L33 52L31 64M8 25L16 30L25 25L35 18L40 6",
    },
    Figure {
      head: (57, 14),
      limbs: "M55 23L52 41L49 53L50 64M52 41L61 51L72 48M73 19L65 27L55 25L45 18L40 6",
    },
  ),
  (
    Figure {
      head: (17, 12),
      limbs: "M19 21L25 40L31 52L33 64M25 40L19 52L19 64M4 13L8 24L19 24L29 31L40 29",
    },
    Figure {
      head: (63, 12),
      limbs: "M61 21L55 40L49 52L47 64M55 40L62 52L72 59M76 13L72 24L61 24L51 31L40 29",
    },
  ),
  (
    Figure {
      head: (27, 11),
      limbs: "M27 20L24 39L14 50L5 47M24 39L29 52L26 64M10 17L17 25L27 23L34 31L42 33",
    },
    Figure {
      head: (56, 12),
      limbs: "M56 21L55 40L53 52L55 64M55 40L65 50L73 62M70 5L67 17L56 24L50 32L42 33",
    },
  ),
]

// Draws a dancing couple, centered on `x`. Couples with neighboring numbers get different poses.
pub fn draw_couple(edit drawing: Drawing, x: Int, top: Int, number: Size) {
  (leader, follower) = poses[number % poses.size]
  drawing.add(leader.mark(x - 40, top, color_of(:leaders)))
  drawing.add(follower.mark(x - 40, top, color_of(:followers)))
}

fn Figure.mark(self, left: Int, top: Int, color: Str) -> Html {
  """
    <g transform="translate({left} {top})"><circle cx="{@head.0}" cy="{@head.1}" r="6" fill="{color}"/><path d="{@limbs}" fill="none" stroke="{color}" stroke-width="4" stroke-linecap="round" stroke-linejoin="round"/></g>
    """
}
