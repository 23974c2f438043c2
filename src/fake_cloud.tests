// A provider as PROVIDER.md describes it.
import json
import server/scenarios { FakeResponse, PeerRequest, Peers }
import ./inventory { Resource }

pub shared type FakeCloud { pub resources: List<Resource> = [] }

pub FakeCloud is Peers {
  fn respond(edit self, request: PeerRequest) -> FakeResponse {
    if request.header("authorization") != "Bearer placeholder-token" {
      return FakeResponse { status: 401 }
    }

    match request.route {
      ["GET", "resources"] => FakeResponse { body: `{"resources":` + json.encode(@resources) + "}" }
      else => FakeResponse { status: 404 }
    }
  }
}
