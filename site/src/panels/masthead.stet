import icons { Icon }
import ../state/saved { Posting }
import ./districts { DistrictDialog }
import ./help { HelpDialog }

pub view Masthead(posting: Posting) {
  var is_choosing = false
  var is_helping = false

  <header>
    <h1><Icon name={icons.timer}/>"Only the Total Time"</h1>
    <button aria-haspopup="dialog" on.click={@is_choosing = true}>
      <Icon name={icons.map}/>
      "{posting.district.title} · day {posting.day}"
      <Icon name={icons.chevron_down}/>
    </button>
    <button
      class="icon"
      aria-label="How to play"
      data-tip="How to play"
      on.click={@is_helping = true}
    >
      <Icon name={icons.circle_question_mark}/>
    </button>
  </header>
  if @is_helping { <HelpDialog on.close={@is_helping = false}/> }
  if @is_choosing { <DistrictDialog on.close={@is_choosing = false}/> }
}
