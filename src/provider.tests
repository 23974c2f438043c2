fn cloud() -> Provider {
  Provider { api: web.Client { site: web.site("https://cloud.example"), retry } }
}

fn sample() -> Request {
  :delete(Delete { stack: "shop", name: "web", resource: "r1" })
}

test "a request that's sent again names the same operation" {
  var http = web.FakeHttp { replies: [web.reply(500), web.reply(429), web.reply(202)] }
  with Http = edit http { expect cloud().start("op1", sample()) is none }
  expect http.sent.size == 3 and http.sent.all(sent => sent.url.ends_with("/operations/op1"))
}

test "a rejection gives the provider's reason, or else its status" {
  with Http = web.FakeHttp { replies: [web.reply(422, `{"error":"over quota"}`), web.reply(403)] } {
    expect cloud().start("op1", sample()) == "over quota"
    expect cloud().start("op2", sample()) == "status 403"
  }
}

test "a rejection says nothing about an earlier try that may still arrive" {
  with Http = web.FakeHttp { replies: [web.reply(500), web.reply(422)] } {
    expect cloud().start("op1", sample()) fails CallFailed { .. }
  }
}

test "only a 404 means that an operation is unknown" {
  replies = [
    web.reply(200, `{"status":"failed","error":"no room"}`),
    web.reply(404),
    web.reply(401),
  ]
  with Http = web.FakeHttp { replies } {
    expect cloud().operation("op1") == :failed(Reason { error: "no room" })
    expect cloud().operation("op1") is none
    expect cloud().operation("op1") fails CallFailed { .. }
  }
}
