# The provider's API
Every call goes to `PROVIDER_URL` with `Authorization: Bearer PROVIDER_TOKEN`, and bodies are JSON. A call that gets no answer, a 429, 500, 502, 503 or 504 is tried up to six times.

## Resources
`GET /resources` lists all that exist in the account, oldest first, including the effects of every operation that has succeeded.

    {"resources": [
      {"id": "disk-2", "address": "10.0.0.2", "stack": "shop", "name": "data",
       "config": {"kind": "disk", "network": "network-1", "size_gb": 100, "protected": true}}
    ]}

- The provider generates `id` and `address`. They never change, and no two resources share one.
- `stack` and `name` are only labels, and needn't be unique. A resource that was made some other way has no `stack`.
- `config` is as in a stack file, except that `network` and `disks` hold ids, and `peers` and `backends` hold addresses.
