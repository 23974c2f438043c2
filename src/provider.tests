import ./requests { Delete }

fn cloud() -> Provider {
  Provider { api: web.Client { site: web.site("https://cloud.example") } }
}

fn sample() -> Request {
  :delete(Delete { stack: "shop", name: "web", resource: "r1" })
}

// Returns the reason if it's rejected.
fn Provider.start_in_full(self, id: Str, request: Request) -> Text? {
  var tries = Tries()
  loop {
    match @start(id, request, tries) {
      :started => return none
      :rejected(reason) => return reason
      :again(later, pause) => {
        tries = later
        _ = tasks.sleep(pause)
      }
    }
  }
}

test "a request that's sent again names the same operation" {
  var http = web.FakeHttp { replies: [web.reply(500), web.reply(429), web.reply(202)] }
  with Http = edit http { expect cloud().start_in_full("op1", sample()) is none }
  expect http.sent.size == 3 and http.sent.all(sent => sent.url.ends_with("/operations/op1"))
}

test "a rejection gives the provider's reason, or else its status" {
  with Http = web.FakeHttp { replies: [web.reply(422, `{"error":"over quota"}`), web.reply(403)] } {
    expect cloud().start_in_full("op1", sample()) == "over quota"
    expect cloud().start_in_full("op2", sample()) == "status 403"
  }
}

test "a rejection says nothing about an earlier try that may still arrive" {
  with Http = web.FakeHttp {
    replies: [each(web.reply(500), told_to_wait(503, "1")), web.reply(422)],
  } {
    expect cloud().start_in_full("op1", sample()) fails CallFailed { .. }
  }
}

test "only a 404 means that an operation is unknown" {
  replies = [
    web.reply(200, `{"status":"failed","error":"no room"}`),
    web.reply(404),
    web.reply(401),
  ]
  with Http = web.FakeHttp { replies } {
    expect cloud().operation("op1") == :failed(Reason { error: "no room" })
    expect cloud().operation("op1") is none
    expect cloud().operation("op1") fails CallFailed { .. }
  }
}

fn told_to_wait(status: u16, retry_after: Str) -> web.SendResult {
  web.reply(status, "", [("retry-after", retry_after)])
}

// Makes a request or a poll, which gets these replies and then a good one. Returns whether it got
// that far, how many tries it took, and how long.
fn outcome(replies: List<web.SendResult>) -> (Bool, Int, Duration) {
  var http = web.FakeHttp { replies: replies + [web.reply(200, `{"status":"running"}`)] }
  var has_worked = false
  began = Clock.monotonic()
  with Http = edit http {
    has_worked = (if each(true, false) {
      cloud().start_in_full("op1", sample()) is none
    } else {
      cloud().operation("op1") is some(:running)
    }) catch _ {
      false
    }
  }

  (has_worked, http.sent.size, Clock.monotonic() - began)
}

test "a call that gets no answer or a server's error has six tries, with growing pauses" {
  setback = each(
    web.reply(each(500, 502, 503, 504)),
    :timed_out,
    :lost(:no_response),
    :not_sent(:timed_out),
    :truncated(200, :ended_early),
  )
  expect outcome(List.filled(5, setback)) is (true, 6, time) and 3875ms <= time < 8s
  expect outcome(List.filled(6, setback)) is (false, 6, _)
}

test "any other failure isn't tried again" {
  expect outcome([each(web.reply(each(401, 408, 501)), :not_sent(:denied))]) is (false, 1, _)
}

test "a server's errors may ask for 84 seconds of waiting in all" {
  expect outcome([told_to_wait(503, "84")]) is (true, 2, time) and 84s <= time < 85s
  expect outcome([told_to_wait(503, "44"), told_to_wait(500, "41")]) is (false, 2, _)
}

test "429s use up none of the six tries, and the pauses are no shorter" {
  errors = List.filled(each(5, 6), web.reply(500))
  (has_worked, tries, time) = outcome(errors[..3] + List.filled(20, web.reply(429)) + errors[3..])
  expect has_worked == (errors.size == 5) and tries == 26 and time >= 2s + 19 * 4s
}

test "a call is given up once its next try would come over 5 minutes after its first 429" {
  expect outcome([told_to_wait(429, "300")]) is (true, 2, time) and 300s <= time < 301s
  expect outcome([told_to_wait(429, each("301", "99999999999999999999"))]) is (false, 1, brief)
    and brief < 1s
}

test "the 5 minutes count from the first 429, whatever comes after it" {
  expect outcome([told_to_wait(429, "250"), told_to_wait(each(429, 503), "51")]) is (false, 2, _)
  expect outcome(List.filled(100, web.reply(429))) is (false, _, time) and 294s <= time <= 301s
}

test "a 429's Retry-After only counts if it's in whole seconds" {
  header = each("Fri, 01 Jan 2100 00:00:00 GMT", "soon", "-5", "900.5", "", "0")
  expect outcome([told_to_wait(429, header)]) is (true, 2, time) and 250ms <= time < 1s
}

test "a request that's given up after 429s may still have started, if an earlier try is in doubt" {
  with Http = web.FakeHttp { replies: [web.reply(500), told_to_wait(429, "600")] } {
    expect cloud().start_in_full("op1", sample()) fails CallFailed { .. }
  }
}
