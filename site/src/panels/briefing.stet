import ../rules/puzzle { max_delay }

// What a player reads before their first trip.
pub view Briefing(jam_count: Int) {
  <div class="briefing">
    <h2>"{jam_count} streets are jammed today, and nobody will tell you which."</h2>
    <p>
      "Each sign gives a street's usual minutes. A jam adds 1 to {max_delay} more, every time it's ridden."
    </p>
    <ol>
      <li>
        <b>"Send riders on round trips."</b>
        " They can't turn straight back, and all that they bring you is the total time."
      </li>
      <li>
        <b>"Subtract."</b>
        " If one trip is 7 late, and another with one more street is 9 late, that street costs 2."
      </li>
      <li>
        <b>"Label the jams."</b>
        " The notebook inks what's certain. Click a sign to pencil in the rest."
      </li>
      <li><b>"Promise the customer a time,"</b> " and be right to the minute."</li>
    </ol>
  </div>
}
