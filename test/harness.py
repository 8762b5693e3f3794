"""Starts the built server and asks it things, for the scripts in this folder."""
import contextlib
import json
import os
import select
import socket
import subprocess

MAX_CITATIONS = 50
MAX_DATAGRAM = 65_507


def write_catalog(journals, sources, held=None):
    """Its one institution has the sources that `held` names, or else all of them."""
    institutions = [{"name": "U", "sources": held or [source["name"] for source in sources]}]
    with open("new.json", "w") as file:
        file.write(json.dumps({"journals": journals, "sources": sources, "institutions": institutions}))
    os.rename("new.json", "catalog.json")


def next_line(pipe, seconds):
    assert select.select([pipe], [], [], seconds)[0], f"the server was silent for {seconds} s"
    return pipe.readline().decode()


def address():
    return f"127.0.0.1:{os.environ['PORT']}"


def start_server(arguments=(), **options):
    command = [os.environ["PROGRAM"], "--listen", address(), "--catalog", "catalog.json", *arguments]
    return subprocess.Popen(command, stdout=subprocess.PIPE, bufsize=0, **options)


@contextlib.contextmanager
def running_server(seconds_to_start=60, while_starting=lambda server: None, **options):
    with start_server(**options) as server:
        try:
            while_starting(server)
            assert next_line(server.stdout, seconds_to_start) == f"listening on {address()}\n"
            yield server
            server.terminate()
            assert server.wait(10) == 0
        finally:
            server.kill()


def connect():
    client = socket.socket(socket.AF_INET, socket.SOCK_DGRAM)
    client.settimeout(30)
    client.connect(("127.0.0.1", int(os.environ["PORT"])))
    return client


def request_for(citations, size=0):
    return json.dumps({"institution": "U", "citations": citations}).ljust(size).encode()


def send(citations, size=0):
    client = connect()
    client.send(request_for(citations, size))
    return client


def receive(client):
    with client:
        return json.loads(client.recv(MAX_DATAGRAM))


def write_journals(count, held="Journal 0"):
    """The source's name says which catalog an answer came from."""
    issues = [{"date": 1900 + year, "volume": year} for year in range(100)]
    journals = [{"titles": [f"Journal {n}"], "issues": issues} for n in range(count)]
    write_catalog(journals, [{"name": f"{count}", "holdings": [{"journal": held}]}])


def journals_in_use():
    return int(receive(send([{"journal": "Journal 0"}]))["answers"][0]["source"])
