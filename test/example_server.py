# A server for the example's database.
import http.server
import threading
from pathlib import Path

EXAMPLE = Path(__file__).resolve().parent.parent / "example"

behaviors = {}  # How a server answers, by the first part of the path. Each takes a Request.
requests = []  # The paths that the latest build asked for.


def behavior(answer):
    behaviors[answer.__name__] = answer
    return answer


def published(place):
    return (EXAMPLE / "database" / place).read_bytes()


class Request(http.server.BaseHTTPRequestHandler):
    def do_GET(self):
        requests.append(self.path)
        _, name, self.place = self.path.split("/", 2)
        try:
            behaviors[name](self)
        except ConnectionError:
            pass  # The program has given up.
        except FileNotFoundError:
            self.send_error(404)

    def begin(self, status, headers):
        self.send_response(status)
        for header, value in {**headers, "Connection": "close"}.items():
            self.send_header(header, value)
        self.end_headers()

    def send_whole(self, body):
        self.begin(200, {"Content-Length": len(body)})
        self.wfile.write(body)

    def log_message(self, *_):
        pass


@behavior
def good(request):
    request.send_whole(published(request.place))


def serve(tls=None):
    """Starts a server, which ends with the script, and returns its URL."""
    server = http.server.ThreadingHTTPServer(("127.0.0.1", 0), Request)
    if tls:
        server.socket = tls.wrap_socket(server.socket, server_side=True)
    threading.Thread(target=server.serve_forever, daemon=True).start()
    return f"{'https' if tls else 'http'}://127.0.0.1:{server.server_port}"
