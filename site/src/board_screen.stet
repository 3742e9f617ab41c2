// The public board.
import ../../src/board
import ./layout { Shell }

view BoardScreen() at "/" in Shell {
  live stations = await Server.board.river()

  <h1>"The river"</h1>
  if @stations.is_empty() {
    <p class="empty">"No gauges have been listed yet."</p>
  }
  <ol class="list">
    for station in @stations { <li>{station.name}</li> }
  </ol>
}
