// Grows a large park in which every cell has its own ground, and checks its graph.
import ./helpers/scenes { campus, large_side, patchwork, timed }

fn main() {
  _ = timed("patchwork", patchwork(campus(large_side()), 30, 1))
}
