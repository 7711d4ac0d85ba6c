// A district's other days that are begun and not finished.
import ../atlas/district { District }
import ../state/saved { Day, Posting }
import ../wording

pub view BegunDays(district: District, days: [Day], on.choose) {
  <div class="begun" role="group" aria-label="Also begun in {district.title}">
    <p class="muted">"Also begun"</p>
    for day in days {
      posting = Posting { district, day }
      <a href={posting.link()} on.click={on.choose()}>
        <b>"Day {day}"</b>
        " "
        <small class="muted">{wording.trips(saved.progress(posting).routes.size)}</small>
      </a>
    }
  </div>
}
