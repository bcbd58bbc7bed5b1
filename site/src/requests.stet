// The silhouettes that the crowd can ask for.
import json { Json }
import ./grid { Region }

pub table Request | title: Str {
  hare            | "Hare"
  ship            | "Ship"
  teapot          | "Teapot"
}

pub Request is Json

pub fn Request.silhouette(self) -> read Region {
  match self {
    :hare => hare
    :ship => ship
    :teapot => teapot
  }
}

const hare = grid.read_drawing("""
  .........................
  ..........##...##........
  ..........###..###.......
  ..........###..###.......
  ..........####.###.......
  ...........###.###.......
  ............##.##........
  .............######......
  .............#######.....
  .............####.###....
  .............#########...
  ........##############...
  ......##############.....
  .....#############.......
  ....##############.......
  ....###############......
  .##.###############......
  .##################......
  ..################.......
  ....##########.###.......
  .....#######...###.......
  .....#########.#####.....
  """)

const ship = grid.read_drawing("""
  .........................
  ............####.........
  ............###..........
  ............#............
  ............##...........
  ..........#.###..........
  .........##.####.........
  ........###.#####........
  ........###.######.......
  .......####.######.......
  ......#####.#######......
  .....######.#######......
  .....######.########.....
  ....#######.########.....
  ...########.#########....
  ............#............
  .####.......#......#####.
  ..#####################..
  ...###################...
  ...##################....
  ....################.....
  ......#############......
  """)

const teapot = grid.read_drawing("""
  .........................
  .........................
  .........................
  .........................
  ...........###...........
  ...........###...........
  ............#............
  .........#######.........
  .##.....#########........
  .###...###########.####..
  ..##..##################.
  ..##..##############..##.
  ..#################...##.
  ..#################...##.
  ...################...##.
  ....###############..###.
  ......#################..
  ......###############....
  .......###########.......
  .........#######.........
  ........#########........
  """)
