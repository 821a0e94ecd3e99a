import ./notation
import ./recipe { Action, Drop, Position, Recipe }
import ./samples { Pattern, Request }
import ./scene { Dpi, Smoothing }

fn scene_of(recipe: Recipe, dpi: Dpi, smoothing: Smoothing) -> Scene {
  Scene.of(recipe, dpi, smoothing) else panic("the sheet has pixels")
}

fn whole(scene: Scene) -> List<Color> { Painter.of(scene).rows(0, scene.height) }

fn sample(seed: Int, pattern: Pattern) -> Recipe {
  notation.parse(samples.recipe_text(Request {
    seed,
    pattern,
    palette: none,
    width: 210,
    height: 148,
  }))
}

// At 254 dpi, a pixel is 0.1 mm.
fn small_sheet(columns: Int, row_count: Int, paper: Color, actions: List<Action>) -> Recipe {
  Recipe { width: F64(columns) / 10.0, height: F64(row_count) / 10.0, paper, actions }
}

// These cross the edge of a tile.
type Columns = Int where 1 <= it <= tile_size + 2
type Rows = Int where 1 <= it <= tile_size + 2

// Random drops would mostly miss a small sheet. These fall on it, often right on a traced point.
data Splash { ink: Color, column: Columns, row: Rows, radius: Rows }
type Move = splash(Splash) | any_action(Action)

fn Move.action(self) -> Action {
  match self {
    :splash(splash) => :drop(Drop {
      ink: splash.ink,
      center: Position { x: F64(splash.column) / 10.0 - 0.05, y: F64(splash.row) / 10.0 - 0.05 },
      radius: F64(splash.radius) / 10.0,
    })
    :any_action(action) => action
  }
}

fn actions_of(moves: [Move]) -> List<Action> { moves.map(move => move.action()) }

test "every pattern is identical to the plain version's" {
  scene = scene_of(sample(3, each(Pattern.all)), 2, each(1, 2))
  expect whole(scene) == plain.rows(scene, 0, scene.height)
}

test "every pattern is identical to the plain version's at full size, where it has a chart" {
  set_time_limit(120s)
  recipe = sample(4, each(Pattern.all))

  // Keeping every fifth drop makes the chart quicker to test, and so does painting just a corner.
  actions = recipe.actions.chunks(5).list().flat_map(five => {
    if five.all(action => action is :drop(_)) { five[..1].list() } else { five.list() }
  })

  scene = Scene { ..scene_of(Recipe { ..recipe, actions }, 100, 2), width: 90 }
  painter = Painter.prepared_for(scene, 400_000)
  expect not painter.charted_drops.is_empty()
  expect painter.rows(20, 11) == plain.rows(scene, 20, 11)
}

test "any rows of any recipe are identical to the plain version's" (
  moves: List<Move>,
  paper: Color,
  columns: Columns,
  skipped: Rows,
  count: Rows,
  smoothing: Smoothing,
  planned_points: u16,
) {
  top = skipped - 1
  scene = scene_of(small_sheet(columns, top + count, paper, actions_of(moves)), 254, smoothing)
  expect rows(scene, top, count, planned_points) == plain.rows(scene, top, count)
}

test "without smoothing, every pixel is an ink or the paper" (moves: List<Move>, paper: Color) {
  actions = actions_of(moves)
  for color in whole(scene_of(small_sheet(18, 10, paper, actions), 254, 1)) {
    expect color == paper or actions.any(action => action is :drop(drop) and drop.ink == color)
  }
}

test "strokes of no distance change no pixel, wherever they come" {
  still = notation.parse("""
    sheet 1 1
    stylus at 9 70 angle 33 distance 0 width 4
    comb at 9 70 angle 33 distance -0 width 0.01 gap 3 wave 9000 every 0.7
    swirl at 90 70 radius 5 turns 0 width 30
    """).actions
  recipe = sample(5, :bouquet)
  padded = Recipe { ..recipe, actions: still + recipe.actions.flat_map(action => [action] + still) }
  expect whole(scene_of(padded, 4, 1)) == whole(scene_of(recipe, 4, 1))
}

// Tries what `Painter.is_exact` supposes of the patches, on a grid of tiles that needn't be
// aligned, and returns how many quarters got a color.
fn check_quarters(painter: Painter, left: Size, top: Size, size: Size) -> Int {
  var tiles = [Spot.at(0, 0); row_lanes], colored = 0
  for k in 0..row_lanes { tiles[k] = Spot.at(k % 8 * 5, k / 8 * 3) }
  for quarter, inks in painter.quarter_inks(left, top, tiles, size) {
    for k, ink in inks {
      if ink >= torn { continue }
      colored += 1
      scene = painter.scene
      (side, count) = (scene.smoothing, scene.smoothing * size)
      x = (left + k % 8 * 5 + quarter % 2 * size) * side
      y = (top + k / 8 * 3 + quarter / 2 * size) * side
      for (across, down) in [(0, 0), (count - 1, 0), (0, count - 1), (count - 1, count - 1)] {
        point = cell_center(i32(x + across), i32(y + down), scene.pitch())
        expect plain.color_at(scene.steps, scene.paper, point) == ink
      }
    }
  }

  colored
}

type QuarterSize = Int where 1 <= it <= tile_size / 2
type FewMoves = List<Move> where it.size <= 6

test "a quarter gets a color only if its points have that color" (
  moves: FewMoves,
  size: QuarterSize,
  smoothing: Smoothing,
) {
  scene = scene_of(small_sheet(50, 30, 0, actions_of(moves)), 254, smoothing)
  _ = check_quarters(Painter.prepared_for(scene, 100_000), 1, 0, size)
}

// A painter that never took a shortcut would meet every claim, and be several times slower.
test "most quarters of a gentle pattern get a color" {
  recipe = notation.parse("""
    sheet 5 3
    ink red #aa0000
    drop red at 2 1 radius 1
    comb at 0 0 angle 70 distance 0.5 width 1 gap 3 wave 0.2 every 5
    swirl at 3 2 radius 1 turns 0.05 width 2
    drop red at 4 2 radius 0.4
    """)
  expect check_quarters(Painter.prepared_for(scene_of(recipe, 254, 2), 8_000_000), 0, 0, 2) > 128
}

test "a sheet that's wider than a panel has no break in it" {
  set_time_limit(120s)
  columns = max_panel_columns + each(0, 1)
  recipe = notation.parse("""
    sheet {F64(columns) / 10.0} 0.2
    ink red #aa0000
    drop red at 153.6 0 radius 0.3
    drop red at 307.2 0 radius 0.2
    """)
  scene = scene_of(recipe, 254, 1)
  expect scene.width == columns and whole(scene) == plain.rows(scene, 0, 2)
}
