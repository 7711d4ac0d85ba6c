import router
import widgets/dialog { ConfirmDialog }
import widgets/shortcuts
import widgets/toasts { ToastList }
import widgets/tooltips { Tooltips }
import ./atlas/district { District }
import ./keys
import ./map/town_map { TownMap }
import ./panels/masthead { Masthead }
import ./panels/route_bar { RouteBar }
import ./panels/sidebar { Section, Sidebar }
import ./rules/route_kind { RouteKind }
import ./state/dispatch { dispatch }
import ./state/game { game }
import ./state/pen { pen }
import ./state/playback
import ./state/saved { Day, Posting }

view Page(district: District?, day: Day = 1) at "/" {
  // This doesn't follow the saved value, or a move in another tab would change this one's shift.
  var resumed = saved.latest

  // With the shift in the address, a reload or Back comes to this one, and not to the latest.
  task name_shift {
    run while district is none

    router.replace(@resumed.link())
  }

  posting = if district is some(chosen) { Posting { district: chosen, day } } else { @resumed }

  <Desk key={posting.key()} posting={posting}/>
}

view NotFound() at else {
  <div class="card stack lost">
    <h1>"That address isn't on our map."</h1>
    <a href="/">"Back to the depot"</a>
  </div>
}

// Once the round is taken, the map draws it whichever section is open.
table kind_drawn(has_round: Bool, section: Section) -> RouteKind {
  true  | _                   => :full_round
  false | :delivery           => :plain_delivery
  false | :trips or :notebook => :round_trip
}

view Desk(posting: Posting) {
  var section = if saved.progress(posting).is_detecting() {
    Section.trips
  } else {
    Section.delivery
  }

  var listener = shortcuts.Listener()

  live bicycle = playback.playback()
  live riders = dispatch(posting, @bicycle)
  live shift = game(posting, @bicycle)
  live kind = kind_drawn(@shift.has_round, @section)
  live drawing = pen(posting, @shift.town, @kind, @shift.customer, @shift.parcels)

  fn send() {
    if not (@kind == :round_trip and @drawing.is_complete and @shift.can_send) { return }
    @riders.send(@shift.town, @drawing.route)
    @shift.picked.clear()
    @drawing.set([])
  }

  fn call_back() {
    route = @riders.call_back() else return
    @drawing.put_back(route)

    // Under Delivery, the map draws the way to the customer and not the round trip.
    if @section == :delivery { @section = :trips }
  }

  fn press(event: KeyEvent) {
    if @shift.is_over { return }
    move = @listener.press(event, keys.commands(@shift.town)) else return
    match move {
      :pick(corner) => @drawing.pick(corner)
      :complete => @drawing.complete()
      :undo => @drawing.undo()
      :clear => @drawing.set([])
      :send => send()
      // An Escape that has closed a dialog may still be held.
      :call_back => if not event.repeat { call_back() }
    }
  }

  <div class="desk" on.keydown={press(event)}>
    <Masthead posting={posting}/>
    <main>
      <div class="map-room">
        <TownMap game={@shift} pen={@drawing} playback={@bicycle}/>
      </div>
      <RouteBar
        game={@shift}
        pen={@drawing}
        playback={@bicycle}
        can_call_back={@riders.can_call_back}
        on.send={send()}
        on.call_back={call_back()}
      />
    </main>
    <Sidebar game={@shift} pen={@drawing} section={edit @section}/>
    // A tooltip would take the Escape that calls the rider back.
    if not @riders.can_call_back { <Tooltips/> }
    <ToastList/>
    <ConfirmDialog/>
  </div>
}
