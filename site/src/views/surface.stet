// A canvas that's as sharp as the screen, at whatever size the style sheet gives it.
import browser
import ../paint/canvas { Brush, Extent }

pub data Easel { brush: Brush, extent: Extent }

// `on.paint` is called with a clean canvas whenever its size changes, the browser has wiped it, or
// `shows` changes. So `shows` has to hold everything that the picture depends on.
pub view Surface<T: Copy + Equal + Owned>(shows: T, on.paint: Easel, ...canvas) {
  var drawn_on: HTMLCanvasElement? = none
  var extent = Extent {}
  var times_wiped = 0

  task repaint {
    restart on @extent, @times_wiped, shows

    await next_draw()
    element = @drawn_on else return
    if @extent.width > 0.0 and @extent.height > 0.0 {
      on.paint(Easel { brush: canvas.begin(element, @extent), extent: @extent })
    }
  }

  <canvas
    on.mount={
      @drawn_on = element
      ResizeObserver(_ => @extent = canvas.extent_of(element)).observe(element)
      element.on_contextrestored(_ => @times_wiped += 1)
    }
    ...
  ></canvas>
}
