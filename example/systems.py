# Stands in for the customers' systems. At first their only record is of S4, which has missed two
# charges. Run by itself, it serves the customers in customers.json for ten minutes.
import http.server
import json
import pathlib
import threading
import time
import urllib.parse


class Handler(http.server.BaseHTTPRequestHandler):
    protocol_version = "HTTP/1.1"
    disable_nagle_algorithm = True

    def address(self):
        """Returns the customer and the shipment in /CUSTOMER/shipments/ID."""
        parts = [urllib.parse.unquote(part) for part in self.path.split("/")]
        return parts[1], parts[3]

    def do_GET(self):
        record = self.server.records.get(self.address())
        self.reply(200 if record else 404, record)

    def do_POST(self):
        event = json.loads(self.rfile.read(int(self.headers["Content-Length"])))
        customer, shipment = self.address()
        rules = self.server.rules[customer]
        record = self.server.records.get((customer, shipment))
        allowed = rules["changes"].get(record["status"], []) if record else rules["first"]
        if not (event["status"] in allowed if "status" in event else record):
            return self.reply(409)

        record = self.server.records.setdefault((customer, shipment), {"events": []})
        record["status"] = event.get("status") or record["status"]
        if delay := self.server.listing_delays.get(event["id"]):
            threading.Timer(delay, record["events"].append, [event["id"]]).start()
        else:
            record["events"].append(event["id"])
        if (shipment, event["id"]) in self.server.lost_replies:
            self.close_connection = True
        else:
            self.reply(201)

    def reply(self, status, value=None):
        body = json.dumps(value or {}).encode()
        self.send_response(status)
        self.send_header("Content-Length", str(len(body)))
        self.end_headers()
        self.wfile.write(body)

    def log_message(self, *_):
        pass


class Server(http.server.ThreadingHTTPServer):
    request_queue_size = 512


def start(port, customers):
    server = Server(("127.0.0.1", port), Handler)
    server.rules = {customer["name"]: customer["rules"] for customer in customers}
    server.records = {("acme", "S4"): {"status": "in_transit", "events": ["e1", "e2", "e3"]}}
    server.lost_replies = set()
    server.listing_delays = {}  # seconds, by event id
    threading.Thread(target=server.serve_forever, daemon=True).start()
    return server


if __name__ == "__main__":
    start(8750, json.loads(pathlib.Path(__file__).with_name("customers.json").read_text()))
    time.sleep(600)
