fn size_of(width: Length, height: Length, dpi: Dpi) -> (Int, Int)? {
  scene = try Scene.of(Recipe { width, height, paper: 0, actions: [] }, dpi, 1)
  (scene.width, scene.height)
}

expect size_of(210.0, 297.0, 300) == (2480, 3508)
expect size_of(10_000.0, 0.01, 2400) == (944_882, 1)
expect size_of(210.0, 0.04, 300) == none
