// Its hand goes round once in an hour. While it's running the hand only spins, and tells nothing.
pub view Stopwatch(minutes: Int, is_running: Bool) {
  <svg class="stopwatch" class.running={is_running} viewBox="-30 -37 60 67" aria-hidden="true">
    <path class="crown" d="M0 -26V-33M-5 -34H5M19 -19L23 -23"/>
    <circle class="face" r="26"/>
    <circle class="swept" r="11" pathLength="60" stroke-dasharray="{minutes} 60"/>
    <circle class="ticks" r="21" pathLength="60"/>
    <path class="hand" d="M0 4V-19" transform="rotate({6 * minutes})"/>
    <circle class="hub" r="2.5"/>
  </svg>
}
