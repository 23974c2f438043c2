{
  "stack": "shop",
  "resources": {
    "lan":   {"kind": "network", "cidr": "10.0.0.0/16"},
    "data":  {"kind": "disk", "network": "lan", "size_gb": 100, "protected": true, "exclusive": true},
    "db":    {"kind": "machine", "network": "lan", "image": "pg16", "size": "large", "disks": ["data"]},
    "web1":  {"kind": "machine", "network": "lan", "image": "shop-v1", "size": "small", "peers": ["db"]},
    "web2":  {"kind": "machine", "network": "lan", "image": "shop-v1", "size": "small", "peers": ["db"]},
    "front": {"kind": "load_balancer", "network": "lan", "port": 443, "backends": ["web1", "web2"]}
  }
}
