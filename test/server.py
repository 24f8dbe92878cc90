"""How the Python scripts start the built server, and call it. PROGRAM is its path, and PORT its port."""
import http.client
import json
import os
import subprocess


class Server:
    """Runs in the current folder for as long as a `with` block does, and is then killed."""

    def __enter__(self):
        self._start()
        return self

    def __exit__(self, *_):
        self._kill()

    def restart(self):
        self._kill()
        self._start()

    def stop_cleanly(self):
        self.process.terminate()
        assert self.process.wait(30) == 0, "the server didn't stop cleanly"

    def _start(self):
        with open("log", "a") as log:
            self.process = subprocess.Popen([os.environ["PROGRAM"]], stdout=subprocess.PIPE, stderr=log)
        if not self.process.stdout.readline():
            self._kill()
            raise AssertionError("the server didn't start")

    def _kill(self):
        self.process.kill()
        self.process.wait()


def call(token, method, path, body=None):
    """Returns the reply's JSON, if it has any. The call has to succeed."""
    headers = {"content-type": "application/json"}
    if token:
        headers["authorization"] = f"Bearer {token}"
    connection = http.client.HTTPConnection("127.0.0.1", int(os.environ["PORT"]), timeout=60)
    connection.request(method, path, None if body is None else json.dumps(body), headers)
    response = connection.getresponse()
    text = response.read()
    connection.close()
    assert response.status < 300, (method, path, response.status, text)
    return json.loads(text) if text else None
