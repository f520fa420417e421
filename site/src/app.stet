// The page: a canvas that fills the window, with the controls laid over it.
import browser
import ./measure
import ./sauces { Sauce }
import ./session { tell }
import ./stroke { Tool }

fn point(event: PointerEvent) {
  if measure.on_plate(event) is some(at) { tell(:point(at)) }
}

view Page() {
  <main>
    <canvas
      role="img"
      aria-label="A plate of sauces on a table in a dining car. Press and drag on the plate to decorate it."
      on.mount={session.show_on(element)}
      on.pointerdown={
        point(event)
        tell(:press)
      }
      on.pointermove={point(event)}
      on.pointerup={tell(:lift)}
      on.pointercancel={tell(:lift)}
    ></canvas>
    <div class="spoons" role="group" aria-label="Sauces">
      for sauce in Sauce.all {
        <button aria-pressed={session.status.sauce == sauce} on.click={tell(:pick_sauce(sauce))}>
          {sauce.label}
        </button>
      }
    </div>
    <div class="stage"><div id="plate"></div></div>
    <div class="tools segmented" role="group" aria-label="Utensils">
      for tool in Tool.all {
        <button aria-pressed={session.status.tool == tool} on.click={tell(:pick_tool(tool))}>
          {tool.label}
        </button>
      }
    </div>
    if session.has_gpu == false { <p class="alert warning">"This page needs WebGPU."</p> }
  </main>
}
