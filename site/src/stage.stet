import browser
import ./paint
import ./stage_picture { Scene }

// The element is exactly the grid, and its canvas spills out around it.
pub view Stage(scene: Scene, ...div) {
  live easel = paint.easel()

  task redraw {
    restart on scene, @easel.size

    pen = @easel.fresh_pen(stage_picture.width) else return
    stage_picture.draw(pen, scene)
  }

  <div class="stage" ...>
    <canvas aria-hidden="true" on.mount={@easel.mount(element)}></canvas>
  </div>
}
