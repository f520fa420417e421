// The slip during the ride: where the train is, and how it leans.
import ../../session { tell }
import ../route_map { RouteMap }

pub view Journey(tick: Int) {
  live line = session.status.line

  <h2>{@line.label}</h2>
  <RouteMap line={@line} tick={tick}/>
  <p class="stretch" role="status">{@line.stretch_at(tick)?.0.name else "Arriving"}</p>
  <p class="lean">{session.status.lean_text()}</p>
  <button on.click={tell(:take_back)}>"Take it back"</button>
}
