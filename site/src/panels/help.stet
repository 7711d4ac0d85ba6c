import widgets/dialog { Dialog }
import widgets/shortcuts
import ../keys
import ../rules/puzzle { max_delay, max_trips }
import ../rules/route { max_streets }

pub view HelpDialog(on.close) {
  <Dialog class="help" aria-label="How to play" on.close={on.close()}>
    <h2 tabindex="-1" autofocus>"How to play"</h2>
    <p>
      <b>"Riders"</b>
      " start and end at the depot. They never turn straight back, they obey the one-way arrows, and "
      "they ride at most {max_streets} streets. A street that's ridden twice counts twice. "
      "A shift has {max_trips} riders."
    </p>
    <p>
      <b>"Calling back"</b>
      " costs nothing. While a rider is out on a round trip, press “Call back” or Escape. There's no "
      "total, the trip doesn't count, and its route is on the map again. You have at least three "
      "seconds, except with reduced motion, where the total comes at once. A delivery or a full round "
      "can't be called back."
    </p>
    <p>
      <b>"Jams"</b>
      " add 1 to {max_delay} minutes in either direction, all day. They're only ever where round trips "
      "can single them out, "
      "so if just two streets meet at a lettered corner, both are clear."
    </p>
    <p>
      <b>"The notebook"</b>
      " inks a street only when the totals force its delay. You also know how many jams there are, "
      "so you can often get there first. Click a street's sign to pencil it in. A street with no label "
      "counts as clear."
    </p>
    <p>
      <b>"Par"</b>
      " is how many trips the depot's old hand needed to ink the same jams. Once yours are labeled, "
      "open Delivery, draw the quickest way to the customer's pin, and promise the exact minute."
    </p>
    <p>
      <b>"The full round"</b>
      " is the harder ending. Taking it hands in your labels, and gives up trips, hints, the pencil and "
      "the plain delivery. Then three streets get parcels, and two of them are jammed. Ride all three "
      "on your way to the customer, and get all four times right for a fifth stamp. A parcel arrives "
      "at the end of the first ride along its street, and the customer is served at the way's end."
    </p>
    <p><b>"Keys."</b> " Type a corner's letter to ride to it."</p>
    <shortcuts.Sheet commands={keys.common()}/>
    <button class="primary" on.click={on.close()}>"Back to work"</button>
  </Dialog>
}
