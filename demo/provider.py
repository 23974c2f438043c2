"""A toy provider to try the command against: python3 demo/provider.py PORT

It follows PROVIDER.md, takes any token, keeps everything in memory, and stops after an hour.
"""
import http.server
import json
import sys
import threading
import time
import urllib.parse


class Cloud:
    def __init__(self, seconds_per_operation):
        self.seconds_per_operation = seconds_per_operation
        self.lock = threading.Lock()
        self.resources = {}
        self.states = {}
        self.running = {}  # id -> (when it started, request), oldest first
        self.made = 0

    def respond(self, method, path, body):
        self.finish_operations()
        url = urllib.parse.urlsplit(path)
        operation = url.path.removeprefix("/operations/")
        if (method, url.path) == ("GET", "/resources"):
            return 200, {"resources": list(self.resources.values())}
        if (method, url.path) == ("GET", "/operations"):
            stack = dict(urllib.parse.parse_qsl(url.query)).get("stack")
            return 200, {"operations": [
                {"id": key, "name": request["name"]}
                for key, (_, request) in self.running.items() if request["stack"] == stack
            ]}
        if method == "PUT" and operation != url.path and operation not in self.states:
            self.running[operation] = (time.monotonic(), json.loads(body))
            self.states[operation] = {"status": "running"}
        if operation in self.states:
            return 200, self.states[operation]
        return 404, {"error": "not found"}

    def finish_operations(self):
        while self.running:
            key, (started, request) = next(iter(self.running.items()))
            if time.monotonic() < started + self.seconds_per_operation:
                return
            del self.running[key]
            self.states[key] = self.perform(request)

    def perform(self, request):
        if request["action"] == "create":
            self.made += 1
            resource = {
                "id": f"{request['config']['kind']}-{self.made}",
                "address": "10.%d.%d.%d" % tuple(self.made.to_bytes(3, "big")),
                **{field: request[field] for field in ("stack", "name", "config")},
            }
            self.resources[resource["id"]] = resource
            return {"status": "succeeded", "resource": resource}
        if request["resource"] not in self.resources:
            return {"status": "failed", "error": "no such resource"}
        if request["action"] == "update":
            self.resources[request["resource"]]["config"] = request["config"]
        else:
            del self.resources[request["resource"]]
        return {"status": "succeeded"}


class Handler(http.server.BaseHTTPRequestHandler):
    protocol_version = "HTTP/1.1"
    disable_nagle_algorithm = True

    def do_GET(self):
        body = self.rfile.read(int(self.headers.get("Content-Length", 0)))
        with self.server.cloud.lock:
            status, value = self.server.cloud.respond(self.command, self.path, body)
            reply = json.dumps(value).encode()
        self.send_response(status)
        self.send_header("Content-Type", "application/json")
        self.send_header("Content-Length", str(len(reply)))
        self.end_headers()
        self.wfile.write(reply)

    do_PUT = do_GET

    def log_message(self, *_):
        pass


class Server(http.server.ThreadingHTTPServer):
    request_queue_size = 128


def serve_in_background(cloud, port):
    server = Server(("127.0.0.1", port), Handler)
    server.cloud = cloud
    threading.Thread(target=server.serve_forever, daemon=True).start()


if __name__ == "__main__":
    serve_in_background(Cloud(seconds_per_operation=1), int(sys.argv[1]))
    time.sleep(3600)
