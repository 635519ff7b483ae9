// Whether there's a GPU to draw with.
import gpu

// It's none until that's known.
pub var has_gpu: Bool? = none

// A browser may take its GPU away, as after a long sleep, and then have none for a while. The atoms
// are on the CPU, so they outlast that.
task find_gpu {
  loop {
    @has_gpu = await gpu.start()
    if @has_gpu == true {
      await gpu.lost()
      @has_gpu = none
    }

    await sleep(2s)
  }
}
