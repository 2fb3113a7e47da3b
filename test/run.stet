// Plays one whole hunt in the built program. Each screen has its own tests in src/.
import ./window { Window, bump }

fn main() {
  var game = Window.open(bump(7), "HUNT FOR THE BUMP")
  game.press("\r", "Hunt 7")

  // Stake five claims on the widest brackets, and play through to the last batch of noise.
  game.press("1lll1lll1lll1lll1uy", "The sealed batch shows")
  game.press("\r".repeat(9), "each of 1,000 batches")
  game.press("q", "")
  game.expect_exit(0)
}
