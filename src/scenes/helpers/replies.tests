// Puts the server's answers in short forms that a scene can compare.
import time
import server/scenarios { Reply }
import ./requests { admin }

pub fn is_refused(reply: Reply, field: Str) -> Bool {
  reply.status() == 400 and reply.text_at("field") == field
}

pub fn is_conflict(reply: Reply, code: Str) -> Bool {
  reply.status() == 409 and reply.text_at("code") == code
}

pub const first_policy: Str =
  `{"rest_threshold_minutes":360,"merge_gap_minutes":15,"lost_weekend_minutes":60}`

pub fn moment(text: Str) -> Moment { time.parse(text) else panic("it's RFC 3339") }

// Every start and end in the replies. Each has to be RFC 3339.
pub fn times_in(paths: [Text]) -> List<Moment> {
  pieces = paths.map(path => copy admin().get(path).body).join("").split('"').list()
  var times = List<Moment>()
  for at, piece in pieces {
    if piece is "start" | "end" { times.push(moment(pieces[at + 2])) }
  }

  times
}

pub fn recovery_in_2026(name: Str) -> Int {
  admin()
    .get("/engineers/{name}/report?from=2026-01-01&to=2026-12-31")
    .int_at("engineer.total.recovery_minutes")
}

// Lists a page's engineers, each as in "ann 45 25", with interrupted minutes and then lost sleep.
pub fn costs(reply: Reply) -> List<Text> {
  List.filled_by(reply.int_at("engineers.size"), at => {
    (interrupted, lost) = (
      reply.int_at("engineers.{at}.interrupted_minutes"),
      reply.json_at("engineers.{at}.sleep_lost_minutes"),
    )
    "{reply.text_at("engineers.{at}.name")} {interrupted} {lost}"
  })
}

pub fn november() -> Reply { admin().get("/closings/2026-11-01") }

// Lists a closing's engineers, each as in "ann 210 90", with what's granted and then what's earned.
pub fn lines(closing: Reply) -> List<Text> {
  List.filled_by(closing.int_at("engineers.size"), at => {
    (granted, earned) = (
      closing.int_at("engineers.{at}.granted_minutes"),
      closing.json_at("engineers.{at}.earned_minutes"),
    )
    "{closing.text_at("engineers.{at}.name")} {granted} {earned}"
  })
}

pub fn balance(name: Str) -> Int {
  admin().get("/engineers/{name}/balance").int_at("balance_minutes")
}

// Lists them as in "ann 120 100 20", with what's granted, taken and left.
pub fn all_balances() -> List<Text> {
  listed = admin().get("/balances")
  List.filled_by(listed.int_at("engineers.size"), at => {
    totals = ["granted", "taken", "balance"].map(
      field => "{listed.int_at("engineers.{at}.{field}_minutes")}"
    )
    "{listed.text_at("engineers.{at}.name")} {totals.join(" ")}"
  })
}
