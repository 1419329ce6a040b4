// The museum's galleries, in the order that they're played. See plan.stet for the symbols.
import ./devices { Camera, Laser }
import ./gallery { Gallery }
import ./grid { cell }
import ./moves
import ./plan { Plan }
import ./rounds { Round }
import ./story

pub const galleries: List<Gallery> = [
  cloakroom,
  portraits,
  armor,
  gems,
  loading_dock,
  tomb,
  aquarium,
  clock_tower,
]

pub const cloakroom = Gallery {
  id: "cloakroom",
  title: "The Cloakroom",
  story: story.cloakroom,
  loops: 2,
  turns: 24,
  plan: Plan("""
    ###......#.........
    ###..a...#..o...o..
    .........#.........
    .S.......A....$...E
    .........#.........
    ###..o...#..o...o..
    ###......#.........
    """),
  solution: moves.literal(">>^^>>/>>>>>>>>>>>>>>>>>"),
}

pub const portraits = Gallery {
  id: "portraits",
  title: "The Portrait Gallery",
  story: story.portraits,
  loops: 2,
  turns: 48,
  plan: Plan("""
    #####h###h###......
    ............K...a..
    .k..oo.ooo..#......
    ............#######
    ....oo.ooo..#...$..
    ..S.........A......
    ######h######.....E
    """),
  guards: [
    Round("Otto", cell(10, 1), "<<<<<<<vv>>>>>>>^^"),
    Round("Nell", cell(18, 4), "W..zzzzz"),
  ],
  solution: moves.literal("..^^^<>^>>>>>>>>>>>>>>/.............>>>>>>>>>>>>>>^>v>v"),
}

pub const armor = Gallery {
  id: "armor",
  title: "The Hall of Armor",
  story: story.armor,
  loops: 3,
  turns: 48,
  plan: Plan("""
    ########h.....#o..o
    #####.....o.o.#....
    #####.#.......#.$..
    #####.#########....
    ###S..........A...E
    #####.#########....
    ##a...#########o..o
    """),
  guards: [Round("Bram", cell(12, 4), "W")],
  solution: moves.literal(">>vv<<</>>^^^>>>>w<^/>>v...............^>>>>>>>>>>>^^>>vv"),
}

pub const gems = Gallery {
  id: "gems",
  title: "The Gem Room",
  story: story.gems,
  loops: 2,
  turns: 36,
  plan: Plan("""
    .a.################
    ...#...............
    ...#.o.o.o.........
    .S............$...E
    ...#.o.o.o.........
    ...#...............
    .b.################
    """),
  guards: [Round("Ines", cell(15, 1), "vvvv<<^^^^>>")],
  lasers: [
    Laser { at: cell(4, 0), facing: :south, rhythm: "**.." },
    Laser { at: cell(6, 6), facing: :north, rhythm: "***." },
    Laser { at: cell(8, 0), facing: :south, rhythm: "*.*" },
    Laser { at: cell(11, 0), facing: :south, cut_by: :a },
    Laser { at: cell(17, 6), facing: :north, cut_by: :b },
  ],
  solution: moves.literal("^^^............vvvvvv/>>>>..>>.>>..>>>>>>>>>"),
}

pub const loading_dock = Gallery {
  id: "loading_dock",
  title: "The Loading Dock",
  story: story.loading_dock,
  loops: 2,
  turns: 48,
  plan: Plan("""
    ################...
    o...o.....b##.#..$.
    ..x.........#.#.o..
    S...........#.#....
    ..............B.o..
    oo.......o..#.#....
    ###.....a...#.##E##
    """),
  guards: [Round("Gus", cell(17, 5), "^^<<vv>>N.zzz")],
  lasers: [
    Laser { at: cell(6, 0), facing: :south, cut_by: :a },
    Laser { at: cell(13, 0), facing: :south, cut_by: :a },
  ],
  solution: moves.literal("^>>>>>v>>>vvv/...>>>>>>^<^>>>>v>>vv>>>>^^^>>vv<<vv>v"),
}

pub const tomb = Gallery {
  id: "tomb",
  title: "The Egyptian Wing",
  story: story.tomb,
  loops: 2,
  turns: 36,
  plan: Plan("""
    #h#############....
    #.......a...###.o$.
    #...#.#####.###....
    #####S........A.#..
    #...#.#####.###....
    #...........###.o..
    #h#############...E
    """),
  guards: [
    Round("Rudi", cell(13, 3), "W", wears_headphones: true),
    Round("Nell", cell(18, 0), "Wzzzzzzz"),
  ],
  cameras: [
    Camera { at: cell(0, 1), sweep: [:east] },
    Camera { at: cell(0, 5), sweep: [:east] },
    Camera { at: cell(16, 3), sweep: [:north, :east, :south] },
  ],
  solution: moves.literal("vv<<>>^^^^>>>/.^^>>>>>>vv>>>>^>>.^vvv>vv"),
}

pub const aquarium = Gallery {
  id: "aquarium",
  title: "The Aquarium",
  story: story.aquarium,
  loops: 3,
  turns: 36,
  plan: Plan("""
    ...###############E
    ...#.....b#...#....
    ..a#.o.o..#...#.o..
    ####.######B###..$.
    .....S........A.o..
    .o.o.##########....
    .....##########....
    """),
  guards: [
    Round("Moss", cell(1, 0), "z"),
    Round("Bram", cell(12, 4), "W"),
    Round("Ines", cell(18, 5), "<<<^^^^>>>vvvv"),
  ],
  solution: moves.literal("<^^^>>>>>w...v/<<<...........w...w...w/...........>>>>>>>>>>^>>^^>^"),
}

pub const clock_tower = Gallery {
  id: "clock_tower",
  title: "The Clock Tower",
  story: story.clock_tower,
  loops: 4,
  turns: 60,
  plan: Plan("""
    a..#############.$.
    ##K#...#...#.c.#...
    ...#.o.#.x.#.o.#...
    .S.k.......B...##C#
    ...#.o.#...#.o.....
    ...#...#..b#....#..
    ###########h...###E
    """),
  guards: [
    Round("Otto", cell(4, 1), ">>vvvv<<^^^^"),
    Round("Rudi", cell(17, 4), "W", wears_headphones: true),
  ],
  lasers: [
    Laser { at: cell(7, 2), facing: :south, cut_by: :a },
    Laser { at: cell(15, 1), facing: :east, rhythm: "**.." },
  ],
  cameras: [Camera { at: cell(15, 6), sweep: [:west] }],
  solution: moves.literal(
    ">><^^^<</..>>>>>>>^^>vvv<v>^^>>>^^>/.........>>>>>>>>>>>vvv<..............></.............>>>>>>>>>>>>>v..>>>^^^^.vvvv>vv"
  ),
}
