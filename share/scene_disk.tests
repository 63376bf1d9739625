// For the scenes of both programs.
import io
import server/scenarios { main_host }

// Runs `change` on the simulated machine's disk, as another program there would.
pub fn on_disk(change: fn() fails io.Error) {
  main_host().run_function(() => change() catch e { panic("{e}") })
}
