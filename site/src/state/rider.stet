const ms_to_set_off = 700.0
const ms_a_street = 220.0

// Plays a ride back on the map. The rider moves at one steady pace for a time that depends only on
// the route, so watching never shows where they were held up.
pub helper rider() {
  pub var route: List<Int> = []
  pub var fraction = 0.0

  pub live is_out = not @route.is_empty()

  pub action ride(streets: List<Int>, min_ms: F64 = 0.0) {
    restart if running

    if Window.matches_media("(prefers-reduced-motion: reduce)") { return }
    (@route, @fraction) = (streets, 0.0)
    duration = max(ms_to_set_off + ms_a_street * F64(@route.size), min_ms)
    start = await Window.next_frame()
    while @fraction < 1.0 {
      now = await Window.next_frame()
      @fraction = min((now - start) / duration, 1.0)
    }

    @route = []
  }

  pub fn stop() {
    ride.stop()
    @route = []
  }
}
