// What a client is shown of the board.
import ./access { Role }
import ./board { Board }

// Each row has a key of two words, such as "VAN red", and then its details.
pub type View { rows: Map<Text, Text> = Map() }

pub fn View.of(board: Board, role: Role) -> View {
  var view = View {}
  for van, room in board.roster.vans {
    if not role.may_see(van) { continue }
    view.rows["VAN {van}"] = "seats={room.seats} bags={room.bags} wheelchairs={room.wheelchairs}"
      + " round-trip={board.schedules[van].round_trip}"
  }

  view
}

pub fn View.text(self) -> Text { @rows.map((key, details) => "{key} {details}\n").join("") }
