// The bar under the map, which sums up the route that's being drawn.
import icons { Icon }
import ../rules/route { max_streets, usual_minutes }
import ../rules/town { Town }
import ../state/pen { pen }

pub view RouteBar(town: Town, pen: pen) {
  <div class="route-bar">
    <p class="report" role="status">
      if pen.was_refused {
        <strong class="late">"That's too far."</strong>
        <span>"A rider has to finish within {max_streets} streets."</span>
      } else if not pen.route.is_empty() {
        <strong>"Usually {usual_minutes(town, pen.route)} min"</strong>
        <span>"{pen.route.size} of at most {max_streets} streets"</span>
      } else {
        <strong>"Draw a round trip."</strong>
        <span>"Click corners, or drag from the yellow depot."</span>
      }
    </p>
    <div class="tools">
      <button
        class="ghost icon"
        aria-label="Undo"
        data-tip="Take back a street"
        disabled={pen.route.is_empty()}
        on.click={pen.undo()}
      >
        <Icon name={icons.undo_2}/>
      </button>
      <button
        class="ghost icon"
        aria-label="Clear route"
        data-tip="Clear the route"
        disabled={pen.route.is_empty()}
        on.click={pen.set([])}
      >
        <Icon name={icons.x}/>
      </button>
      <button disabled={pen.end == pen.goal} on.click={pen.complete()}>"Head home"</button>
    </div>
  </div>
}
