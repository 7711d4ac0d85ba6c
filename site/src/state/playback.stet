// The bicycle that runs along a route on the map, at one steady pace. It's only an animation, which
// belongs to one tab and isn't saved.
pub helper playback() {
  pub var route: List<Int> = []
  pub var fraction = 0.0

  pub live is_playing = not @route.is_empty()

  pub action play(streets: List<Int>, time: Duration) {
    restart if running

    if Window.matches_media("(prefers-reduced-motion: reduce)") { return }
    (@route, @fraction) = (streets, 0.0)
    start = await Window.next_frame()
    while @fraction < 1.0 {
      now = await Window.next_frame()
      @fraction = min((now - start) / F64(time.ms()), 1.0)
    }

    @route = []
  }

  pub fn stop() {
    play.stop()
    @route = []
  }
}
