// The museum's galleries, in the order that they're played. See plan.stet for the symbols.
import ./gallery { Gallery }
import ./plan { Plan }

pub const galleries: List<Gallery> = [cloakroom]

const cloakroom = Gallery {
  title: "The Cloakroom",
  plan: Plan("""
    ###......#.........
    ###..a...#..o...o..
    .........#.........
    .S.......A....$...E
    .........#.........
    ###..o...#..o...o..
    ###......#.........
    """),
}
