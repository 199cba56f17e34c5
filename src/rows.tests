// Reads a board as a client would, from the rows that it's sent.
import ./access { Role }
import ./desk { Desk }

// A client's copy of the board: each row's details, under its first two words.
pub type Mirror = Map<Text, Text>

pub fn apply(edit mirror: Mirror, changes: Str) {
  for line in changes.lines() {
    words = line.words().list()
    key = "{words[1]} {words[2]}"
    if words[0] == "+" { mirror[key] = words[3..].join(" ") } else { mirror.swap_remove(key) }
  }
}

pub fn shown(desk: Desk, role: Role = :coordinator) -> Mirror {
  var mirror = Map<Text, Text>()
  for row in desk.rows("", role) {
    size = mirror.size
    apply(edit mirror, "+ {row}")
    expect mirror.size == size + 1  // Nobody is listed twice.
  }

  mirror
}

// ## One row

pub fn field(details: Str, name: Str) -> Text? {
  details.words().list().filter_map(word => word.strip_prefix("{name}=")).first().map(it => copy it)
}

pub fn number(word: Str) -> Int { word.to_int() else panic("that's a number") }

// Reads a time such as "09:30" as minutes.
pub fn minutes(time: Str) -> Int {
  (hour, some(minute)) = time.cut(':') else panic("that's a time")
  60 * number(hour) + number(minute)
}

// These two are 0 if the row has no such field.
pub fn number_field(details: Str, name: Str) -> Int { number(field(details, name) else "0") }

pub fn time_field(details: Str, name: Str) -> Int { minutes(field(details, name) else "00:00") }

pub fn has_flag(details: Str, flag: Str) -> Bool { details.words().has(flag) }

pub fn van_of(details: Str) -> Text? {
  run = try field(details, "run")
  if run == "none" { none } else { copy run.cut('/').0 }
}

// Returns a van's periods of time off, as its row lists them.
pub fn periods(limits: Str) -> List<(Int, Int)> {
  list = field(limits, "off") else return []
  list.split(',').map(period => (minutes(period[..5]), minutes(period[6..])))
}

// ## The whole board

pub fn delegates(board: Mirror) -> Mirror { board.filter((key, _) => key.starts_with("DELEGATE ")) }

pub fn transfers(board: Mirror) -> Mirror { board.filter((key, _) => key.starts_with("TRANSFER ")) }

pub fn riders(board: Mirror, run: Str) -> List<Text> {
  delegates(board).values().filter(details => field(details, "run") == run)
}

// Returns a van's coming runs, in order.
pub fn coming(board: Mirror, van: Str) -> List<Text> {
  board.filter_map((key, details) => {
    if key.starts_with("RUN {van}/") and field(details, "leaves") is not none {
      copy key[4..]
    } else {
      none
    }
  })
}

pub fn is_next(board: Mirror, run: Str) -> Bool { coming(board, run.cut('/').0).first() == run }

pub fn time_of(board: Mirror, run: Str) -> Int { time_field(board["RUN {run}"], "leaves") }

pub fn ready_times(board: Mirror) -> Map<Text, Int> {
  Map.of_pairs(delegates(board).map((key, row) => (copy key, time_field(row, "ready"))))
}

pub fn run_of_each(board: Mirror) -> Map<Text, Text?> {
  Map.of_pairs(delegates(board).map((key, row) => (copy key, field(row, "run"))))
}

pub fn planned_wait(board: Mirror, key: Str) -> Int {
  time_field(board["RUN {field(board[key], "run") else ""}"], "leaves")
    - time_field(board[key], "ready")
}

pub fn awaiting(board: Mirror, name: Str) -> List<Text> {
  list = field(board.get("TRANSFER {name}") else return [], "awaiting") else ""
  list.split(',').map(van => copy van)
}
