import icons { Icon }
import ../state/saved { Posting }
import ./districts { DistrictDialog }

pub view Masthead(posting: Posting) {
  var is_choosing = false

  <header>
    <h1><Icon name={icons.timer}/>"Only the Total Time"</h1>
    <button aria-haspopup="dialog" on.click={@is_choosing = true}>
      <Icon name={icons.map}/>
      "{posting.district.title} · day {posting.day}"
      <Icon name={icons.chevron_down}/>
    </button>
  </header>
  if @is_choosing { <DistrictDialog on.close={@is_choosing = false}/> }
}
