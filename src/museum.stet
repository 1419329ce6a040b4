// The museum's galleries, in the order that they're played. See plan.stet for the symbols.
import ./gallery { Gallery }
import ./moves
import ./plan { Plan }

pub const galleries: List<Gallery> = [cloakroom]

const cloakroom = Gallery {
  title: "The Cloakroom",
  loops: 2,
  turns: 24,
  plan: Plan("""
    ###......#.........
    ###..a...#..o...o..
    .........#.........
    .S.......A....$...E
    .........#.........
    ###..o...#..o...o..
    ###......#.........
    """),
  solution: moves.literal(">>^^>>/>>>>>>>>>>>>>>>>>"),
}
