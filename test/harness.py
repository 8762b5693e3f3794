"""Starts the built server and asks it things, for the scripts in this folder."""
import contextlib
import json
import os
import select
import socket
import subprocess
import time

MAX_CITATIONS = 50
MAX_DATAGRAM = 65_507


def next_line(pipe, seconds):
    assert select.select([pipe], [], [], seconds)[0], f"the server was silent for {seconds} s"
    return pipe.readline().decode()


def address():
    return f"127.0.0.1:{os.environ['PORT']}"


def run_check():
    command = [os.environ["PROGRAM"], "--check", "--catalog", "catalog.json", "--kbart", "kbart"]
    return subprocess.run(command, capture_output=True, text=True, timeout=60)


def start_server(arguments=(), **options):
    command = [os.environ["PROGRAM"], "--listen", address(), "--catalog", "catalog.json", *arguments]
    return subprocess.Popen(command, stdout=subprocess.PIPE, bufsize=0, **options)


@contextlib.contextmanager
def running_server(seconds_to_start=60, while_starting=lambda server: None, **options):
    with start_server(**options) as server:
        try:
            while_starting(server)
            assert next_line(server.stdout, seconds_to_start) == f"listening on {address()}\n"
            yield server
            server.terminate()
            assert server.wait(10) == 0
        finally:
            server.kill()


def connect():
    client = socket.socket(socket.AF_INET, socket.SOCK_DGRAM)
    client.settimeout(30)
    client.connect(("127.0.0.1", int(os.environ["PORT"])))
    return client


def request_for(citations, size=0):
    return json.dumps({"institution": "U", "citations": citations}).ljust(size).encode()


def send(citations, size=0):
    client = connect()
    client.send(request_for(citations, size))
    return client


def receive(client):
    with client:
        return json.loads(client.recv(MAX_DATAGRAM))


def journals_in_use():
    """Returns the count that inputs.write_journals was given for the catalog that's being served."""
    return int(receive(send([{"journal": "Journal 0"}]))["answers"][0]["source"])


def await_reload(is_served, seconds):
    deadline = time.monotonic() + seconds
    while not is_served():
        assert time.monotonic() < deadline, f"the newest file wasn't taken up in {seconds} s"
        time.sleep(0.05)


def timed(step):
    start = time.monotonic()
    step()
    print(f"{step.__name__}: {time.monotonic() - start:.3f} s")
