// The page: it finds a GPU, moves the world on and draws it on each frame, and lays out the views.
import browser
import gpu
import graphics
import shading { vec2 }
import site
import widgets/toasts
import widgets/tooltips
import ./controls/map_keys
import ./controls/pointer
import ./draw/picture { Picture }
import ./game/hand { Hand }
import ./play
import ./views/book { Book }
import ./views/cards { Card }
import ./views/dock { Dock }
import ./views/help { Help }
import ./views/label_spots { Screen }
import ./views/labels { Labels }

// At Fast there are three plans a second, and their searches are several times as quick in Wasm.
const config = site.Config { wasm: ["site/src/rules/drafts"] }

var screen: HTMLCanvasElement? = none
var sizes = Screen { map: vec2(2, 1), window: vec2(2, 1) }
var has_gpu: Bool? = none

// A browser may take its GPU away, as after a long sleep, and then have none for a while.
task find_gpu {
  loop {
    @has_gpu = await gpu.start()
    if @has_gpu == true {
      await gpu.lost()
      @has_gpu = none
    }

    await sleep(2s)
  }
}

task animate {
  run while @has_gpu == true and @screen is some(canvas)

  graphics.resize_to_display(canvas)
  measure(canvas)
  var picture = Picture(canvas)
  var last_frame = await Window.next_frame(), seconds: F32 = 0
  loop {
    now = await Window.next_frame()

    // A hidden tab gets no frames, so the gap is limited.
    gap = F32(min(now - last_frame, 250.0) / 1000.0)
    last_frame = now
    seconds += gap
    play.advance(gap)
    graphics.resize_to_display(canvas)
    if not picture.suits(canvas) { picture = Picture(canvas) }
    measure(canvas)
    picture.draw(canvas, play.world, play.hand, play.chosen, seconds)
  }
}

fn measure(canvas: HTMLCanvasElement) {
  (box, window) = (canvas.get_bounding_client_rect(), browser.window)
  now = Screen {
    map: vec2(F32(box.width), F32(box.height)).max(vec2(1, 1)),
    window: vec2(F32(window.inner_width), F32(window.inner_height)),
  }

  if now != @sizes { @sizes = now }
}

fn cursor_for(hand: Hand) -> Literal {
  match hand {
    :hovering(:dam(_) | :river(_)) | :pressing(_, _) => "pointer"
    :raining(_) | :digging(_, _) => "grabbing"
    else => "grab"
  }
}

view Page() {
  <main class="dark" on.keydown={help.press_key(event)}>
    <div class="stage">
      <canvas
        role="application"
        tabindex="0"
        aria-label="A river in the shape of a dragon, with dams, towns and rain clouds"
        style.cursor={cursor_for(play.hand)}
        on.mount={@screen = element}
        on.pointerdown={pointer.press(event)}
        on.pointermove={pointer.move(event)}
        on.pointerup={pointer.lift(event)}
        // Otherwise the browser adds a click to a tap, on whatever has come up under it.
        on.touchend={event.prevent_default()}
        on.pointercancel={pointer.leave(event)}
        on.pointerleave={pointer.leave(event)}
        on.keydown={map_keys.press(event, @sizes.viewport())}
        on.keyup={map_keys.lift(event)}
        on.blur={map_keys.leave()}
      ></canvas>
      if map_keys.place is some(place) {
        point = @sizes.viewport().to_canvas(place)
        <div class="key-pointer" style.left="{point.x * 100}%" style.top="{point.y * 100}%"></div>
      }
      if @has_gpu == true {
        <Labels screen={@sizes}/>
        <Card/>
        <p class="advice"><span>{play.advice_line}</span></p>
      }
      if @has_gpu == false { <p class="no-gpu">"This page needs WebGPU."</p> }
    </div>
    <Dock/>
    <Book/>
    <Help/>
    <tooltips.Tooltips/>
    <toasts.ToastList/>
  </main>
}
