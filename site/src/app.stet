// The page: it finds a GPU, and draws the world on each frame.
import browser
import gpu
import graphics
import ./draw/picture { Picture }

var screen: HTMLCanvasElement? = none
var has_gpu: Bool? = none

// A browser may take its GPU away, as after a long sleep, and then have none for a while.
task find_gpu {
  loop {
    @has_gpu = await gpu.start()
    if @has_gpu == true {
      await gpu.lost()
      @has_gpu = none
    }

    await sleep(2s)
  }
}

task play {
  run while @has_gpu == true and @screen is some(canvas)

  graphics.resize_to_display(canvas)
  var picture = Picture(canvas)
  loop {
    seconds = F32(await Window.next_frame() / 1000.0)
    graphics.resize_to_display(canvas)
    if not picture.suits(canvas) { picture = Picture(canvas) }
    picture.draw(canvas, 15 + seconds / 2, seconds)
  }
}

view Page() {
  <main>
    <canvas
      role="img"
      aria-label="A river in the shape of a dragon"
      on.mount={@screen = element}
    ></canvas>
    if @has_gpu == false { <p>"This page needs WebGPU."</p> }
  </main>
}
