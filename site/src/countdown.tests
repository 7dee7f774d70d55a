// In a scene, a tab always shares the server's clock. So these use a fake server with its own.
import test_server { TestRequest, TestResponse, text_response }
import test_tabs { css, open_tab, wait }

// `lead` is how far its clock is ahead of the device's.
type FakeServer { lead: Duration, deadline: Moment, can_tell_time: Bool = true }

// Returns a server on which the round has five minutes left.
fn server_with_lead(lead: Duration) -> FakeServer {
  FakeServer { lead, deadline: Clock.now() + lead + 5m }
}

FakeServer is Server {
  fn handle(edit self, request: TestRequest) -> TestResponse? {
    match request.path {
      "/_calls/account/my_name" => json_response(`"ann"`)
      "/_calls/board/show" => json_response(board_json(@deadline))
      "/_calls/home/show" => json_response(home_json(@deadline))
      "/_calls/play/time" if @can_tell_time => json_response("\"{Clock.now() + @lead}\"")
      "/_calls/play/time" => text_response(500, "")
      "/_calls/live" => text_response(200, "").left_open()
      else => none
    }
  }
}

fn json_response(body: Str) -> TestResponse {
  TestResponse { status: 200, body, headers: [("content-type", "application/json")] }
}

fn board_json(deadline: Moment) -> Text {
  """
    \{"code":"ABC234", "setup":\{"title":"Friday fizz", "rounds":3, "pace":"easy"\}, "your_id":"ann",
    "players":[], "history":[], "is_over":false, "deadline":"{deadline}", "most_that_could_pop":6,
    "rivals_fizzing":0, "rivals_sure_to_pop":0,
    "grains":[], "grains_left":12, "is_locked_by_stand_in":false, "rematch":"not_opened"\}
    """
}

fn home_json(deadline: Moment) -> Text {
  """
    \{"past":[], "current":[\{"code":"ABC234", "title":"Friday fizz", "rivals":["bo"],
    "status":"your_move", "round":1, "rounds":3, "deadline":"{deadline}"\}]\}
    """
}

with test_tabs

test "the countdown is right on a device whose clock is fast or slow" {
  with Server = server_with_lead(each(3h, 20s, 0s, -20s, -3h)) {
    tab = open_tab("/games/ABC234")
    wait(20500ms)
    expect tab.texts(css(".countdown")) == ["4:39 left"] and tab.count(css(".urgent")) == 0
    wait(270s)
    expect tab.texts(css(".countdown.urgent")) == ["0:09 left"]
    wait(1m)
    expect tab.texts(css(".countdown")) == ["0:00 left"]
  }
}

test "the countdown asks again if the server couldn't tell it the time" {
  with Server = FakeServer { ..server_with_lead(3h), can_tell_time: false } {
    tab = open_tab("/games/ABC234")
    wait(1m)
    Server.can_tell_time = true
    wait(60500ms)
    expect tab.texts(css(".countdown")) == ["2:59 left"]
  }
}

// A test can't change a tab's clock, but the page only goes by the gap between the two.
test "the countdown recovers when a clock is put right during the round" {
  (step, expected) = each((90s, "1:29 left"), (-90s, "4:29 left"))
  with Server = server_with_lead(0s) {
    tab = open_tab("/games/ABC234")
    wait(1m)
    Server.lead += step
    wait(60500ms)
    expect tab.texts(css(".countdown")) == [expected]
  }
}

test "your list of games says when a round pops, on a device whose clock is fast or slow" {
  with Server = server_with_lead(each(3h, 0s, -3h)) {
    tab = open_tab("/")
    wait(20500ms)
    expect tab.texts(css(".progress")) == ["Round 1 of 3, pops in 4 minutes"]
  }
}

test "your list of games gives the seconds in a round's last minute" {
  with Server = FakeServer { lead: 3h, deadline: Clock.now() + 3h + 1m } {
    tab = open_tab("/")
    wait(20500ms)
    expect tab.texts(css(".game-card .badge")) == ["Your move"]
    expect tab.texts(css(".progress")) == ["Round 1 of 3, pops in 39 seconds"]
  }
}

// Returns the seconds that a game's card gives, as in "Round 1 of 3, pops in 4 minutes".
fn seconds_listed(progress: Str) -> Int? {
  match progress.words().list() {
    [.., "now"] => 0
    [.., "in", count, "second" | "seconds"] => count.to_int()
    [.., "in", count, "minute" | "minutes"] => (try count.to_int()) * 60
    else => none
  }
}

test "at every second of a round, your list of games gives the time that's left, rounded down" {
  with Server = server_with_lead(each(3h, 0s, -3h)) {
    tab = open_tab("/")
    wait(500ms)
    for left in reverse 0..300 {
      listed = seconds_listed(tab.texts(css(".progress"))[0])
      expect listed == if left < 60 { left } else { left / 60 * 60 }
      wait(1s)
    }
  }
}
