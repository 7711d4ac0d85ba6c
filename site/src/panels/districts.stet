// The dialog in which a shift is chosen.
import widgets/dialog { Dialog }
import ../atlas/district { District, Plan }
import ../rules/verdict { Stamp }
import ../state/saved { Posting }
import ../wording
import ./begun_days { BegunDays }

pub view DistrictDialog(on.close) {
  <Dialog class="districts" aria-label="Choose a district" on.close={on.close()}>
    <h2>"Where to next?"</h2>
    <p class="muted">
      "Each day's jams are dealt afresh, so now and then an old set comes up again."
    </p>
    <nav>
      for district in District.all {
        posting = saved.next_posting(district)
        <PostingLink class="district" posting={posting} on.click={on.close()}>
          <Thumbnail plan={district.plan()}/>
          <Summary posting={posting}/>
        </PostingLink>
        others = saved.days_under_way(district).filter(day => day != posting.day)
        if not others.is_empty() {
          <BegunDays district={district} days={others} on.choose={on.close()}/>
        }
      }
    </nav>
    <button on.click={on.close()}>"Close"</button>
  </Dialog>
}

pub view PostingLink(posting: Posting, children: view(), ...a) {
  <a href={posting.link()} ...>children()</a>
}

view Summary(posting: Posting) {
  (district, progress) = (posting.district, saved.progress(posting))

  <span class="summary">
    <strong>"{district.title}, day {posting.day}"</strong>
    <span>{district.blurb}</span>
    <small class="muted">
      "{district.plan().town.streets.size} streets · {district.jam_count} jams"
      if saved.most_stamps(district) is some(count) { " · best {count} of {Stamp.all.size} stamps" }
    </small>
    if progress.is_under_way() {
      <b class="sent">"Begun, with {wording.trips(progress.riders_sent())} sent"</b>
    }
  </span>
}

view Thumbnail(plan: Plan) {
  <svg viewBox="0 0 {plan.size.svg()}" aria-hidden="true">
    <polyline points={plan.river.map(point => point.svg()).join(" ")}/>
    for street in 0..plan.town.streets.size {
      (from, to) = plan.ends(street)
      <line x1={from.x} y1={from.y} x2={to.x} y2={to.y}/>
    }
  </svg>
}
