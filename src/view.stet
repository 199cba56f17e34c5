// What a client is shown of the board.
import ./access { Role }
import ./board { Board }
import ./roster { Delegate }
import ./terms { clock_text }

// Each row has a key of two words, such as "VAN red", and then its details.
pub type View { rows: Map<Text, Text> = Map() }

pub fn View.of(board: Board, role: Role) -> View {
  var view = View {}
  for van, room in board.roster.vans {
    if not role.may_see(van) { continue }
    view.rows["VAN {van}"] = "seats={room.seats} bags={room.bags} wheelchairs={room.wheelchairs}"
      + " round-trip={board.schedules[van].round_trip}"
  }

  if role.sees_whole_board() {
    for flight, due in board.flights { view.rows["FLIGHT {flight}"] = "due={clock_text(due)}" }

    for name, delegate in board.roster.delegates {
      view.rows["DELEGATE {name}"] = delegate_details(delegate)
    }
  }

  view
}

fn delegate_details(delegate: Delegate) -> Text {
  var details = "flight={delegate.flight} ready={clock_text(delegate.ready)}"
  details += " bags={delegate.needs.bags}"
  if delegate.needs.uses_wheelchair { details += " wheelchair" }
  details
}

pub fn View.text(self) -> Text { @rows.map((key, details) => "{key} {details}\n").join("") }
