# The provider's API
Every call goes to `PROVIDER_URL` with `Authorization: Bearer PROVIDER_TOKEN`, and bodies are JSON. A call that gets no answer, a 500, 502, 503 or 504 is tried up to six times.

A 429 doesn't use up a try. The call is tried again after a pause, which is at least its `Retry-After` if that's in whole seconds. It's given up once its next try would come over 5 minutes after its first 429.

## Resources
`GET /resources` lists all that exist in the account, oldest first, including the effects of every operation that has succeeded.

    {"resources": [
      {"id": "disk-2", "address": "10.0.0.2", "stack": "shop", "name": "data",
       "config": {"kind": "disk", "network": "network-1", "size_gb": 100, "protected": true}}
    ]}

- The provider generates `id` and `address`. They never change, and no two resources share one. None begins with `(new `.
- `stack` and `name` are only labels, and needn't be unique. A resource that was made some other way has no `stack`.
- `config` is as in a stack file, except that `network` and `disks` hold ids, and `peers` and `backends` hold addresses.
- The list may have resources of other kinds, with the same fields. Their `config` has a `kind` and anything else. One refers to another resource if any string value in its `config`, at any depth, equals that one's id or address.

## Operations
`PUT /operations/ID` starts one, under an id that the caller makes up. If the provider already has that id, it starts nothing and answers as before. The body is one of these:

    {"action": "create", "stack": "shop", "name": "data", "config": {…}}
    {"action": "update", "stack": "shop", "name": "data", "resource": "disk-2", "config": {…}}
    {"action": "delete", "stack": "shop", "name": "data", "resource": "disk-2"}

A 2xx says that the operation has started. A 4xx, with `{"error": "why"}`, says that it hasn't. A request that gets any other answer, or none, starts it within 60 seconds or never.

`GET /operations?stack=shop` lists those of a stack that are running, as `{"operations": [{"id": "…", "name": "data"}]}`.

`GET /operations/ID` gives one of these, or 404. An operation that fails changes nothing.

    {"status": "running"}
    {"status": "succeeded", "resource": {…}}    (only a create needs the resource)
    {"status": "failed", "error": "why"}
