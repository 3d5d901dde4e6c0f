"""Runs a command while two sample dictionaries are served on this machine.

    python3 with_dictionaries.py DICTIONARIES.json COMMAND...

The command gets HISTORICAL_URL and MODERN_URL. When it ends, this says how many requests arrived.
"""
import json
import os
import subprocess
import sys
import threading
from http.server import BaseHTTPRequestHandler, ThreadingHTTPServer
from urllib.parse import parse_qs, urlsplit

entries_by_path = {}
with open(sys.argv[1], encoding="utf-8") as file:
    for name, entries in json.load(file).items():
        by_word = entries_by_path[f"/{name}/entries"] = {}
        for entry in entries:
            by_word.setdefault(entry["headword"].lower(), []).append(entry)

requests = []


class Handler(BaseHTTPRequestHandler):
    protocol_version = "HTTP/1.1"
    disable_nagle_algorithm = True

    def do_GET(self):
        requests.append(self.path)
        url = urlsplit(self.path)
        if url.path not in entries_by_path:
            return self.send_error(404)
        [word] = parse_qs(url.query)["word"]
        body = json.dumps({"entries": entries_by_path[url.path].get(word, [])}).encode()
        self.send_response(200)
        self.send_header("Content-Type", "application/json")
        self.send_header("Content-Length", str(len(body)))
        self.end_headers()
        self.wfile.write(body)

    def log_message(self, *_):
        pass


server = ThreadingHTTPServer(("127.0.0.1", 0), Handler)
threading.Thread(target=server.serve_forever, daemon=True).start()
base = f"http://127.0.0.1:{server.server_port}"
urls = {"HISTORICAL_URL": f"{base}/historical", "MODERN_URL": f"{base}/modern"}
code = subprocess.run(sys.argv[2:], env={**os.environ, **urls}, timeout=300).returncode
print(f"The sample dictionaries got {len(requests)} requests.", file=sys.stderr)
sys.exit(code)
