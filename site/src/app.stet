// The page.
import browser
import gpu
import graphics
import ./heat
import ./picture
import ./world { World }

var screen: HTMLCanvasElement? = none
var has_gpu: Bool? = none
var bench = World(1)

// A browser may take its GPU away, as after a long sleep, and then have none for a while.
task find_gpu {
  loop {
    @has_gpu = await gpu.start()
    if @has_gpu == true {
      await gpu.lost()
      @has_gpu = none
    }

    await sleep(2s)
  }
}

task play {
  run while @has_gpu == true and @screen is some(canvas)

  loop {
    _ = await Window.next_frame()
    @bench.step(heat.cold, none, 100.0)
    graphics.resize_to_display(canvas)
    picture.draw(canvas, @bench)
  }
}

view Page() {
  <main>
    <canvas role="img" aria-label="A crystal in a dish" on.mount={@screen = element}></canvas>
    if @has_gpu == false { <p>"This page needs WebGPU."</p> }
  </main>
}
