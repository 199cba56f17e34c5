// Why a request was rejected. The client gets "ERR", the case's name and its message.
pub table Rejection | message: Str {
  unknown           | "there's no such command"
  args              | "that's the wrong number of arguments"
  bad               | "an argument is malformed or out of range"
  forbidden         | "your role may not do that"
  missing           | "the board has nothing by that name"
  exists            | "that name is taken"
  no_day            | "set the day first, with DAY"
  in_use            | "someone who has boarded, or whom no other van could carry, needs the room"
  stale             | "that isn't the delegate's latest transfer"
  pending           | "a canceled delegate of that name has a transfer pending"
  no_van            | "no van could carry that many bags with them"
  boarded           | "they have boarded, so that can't be changed"
  early             | "the board's day hasn't begun"
  over              | "the board's day is long over, so check the date"
  wrong_run         | "they aren't on that run"
  not_next          | "that isn't the van's next run"
  off               | "that van is on time off"
  empty             | "nobody has boarded that run"
  full              | "the board has no room for another"
}
