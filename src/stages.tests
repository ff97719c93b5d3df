// Plays a season's steps through the server's routes.

import json
import server/scenarios { move_clock }
import ./scenes { befriend, call_for_alerts, log_in, sign_up, strike, submit }
import ./seasons { Step }

// They join in this order, which isn't that of their names. One name has to be quoted in a text.
pub const players: [Str] = ["ed", "bo", "yOu", "ann", "Young", "cy"]
pub const levels: [Str] = ["1", "10", "cave"]

pub fn season(seed: u64) -> List<Step> { seasons.draw(seed, players, levels, 150) }

// `ids` has the id of the score that each turn sent.
pub type Stage { day: Int = 0, ids: Map<Int, Text> = Map(), pub last_alerts: Text = "" }

pub fn Stage.new() -> Stage {
  for name in players { _ = sign_up(name) }
  Stage {}
}

// Sets the server's clock to this turn's own minute, and returns the start of that minute.
pub fn Stage.begin(self, turn: Int) -> Moment {
  now = Moment.from_seconds(1_900_000_020) + 24h * @day + 1m * turn
  move_clock(now + 20s - Clock.now())
  now
}

pub fn Stage.apply(edit self, turn: Int, step: Step) {
  match step {
    :score(player, level, points) => @ids[turn] = submit(player, level, points)
    :strike(target) => if @ids.get(target) is some(id) { strike(id) }
    :befriend(one, other) => befriend(one, other)
    :unfriend(one, other) => _ = log_in(one).delete("/friends/{other}")
    :visit(player) => {
      reader = log_in(player)
      expect reader.get("/feed").body == reader.post("/feed/open", "").body
    }
    :call(limit, quiet) => {
      wanted = json.object().put("limit", limit).put("quiet_seconds", quiet.seconds()).finish()
      @last_alerts = call_for_alerts(wanted).body
    }
    :pass_days(days) => @day += days
  }
}

// A request takes a varying few milliseconds, so this rounds each time down to its turn's minute.
pub fn to_the_minute(body: Str) -> Text {
  parts = body.split_text(`"at":"`).list()
  List
    .filled_by(parts.size, i => {
      if i == 0 { copy parts[i] } else { parts[i][..17] + "00.000" + parts[i][23..] }
    })
    .join(`"at":"`)
}

// Returns the bodies of the player's feed, and of each of their rankings.
pub fn replies_to(name: Str) -> List<Text> {
  player = log_in(name)
  paths = ["/feed"] + levels.map(level => "/levels/{level}/ranking")
  paths.map(path => to_the_minute(player.get(path).body))
}
