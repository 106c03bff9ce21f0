"""The requests that the scripts make of the built server."""
import base64
import hashlib
import http.client
import json
import socket
import struct
import time
import zlib

from helpers.server import HEADQUARTERS, PORT, STATION

HUT = b"L1 > breaker 01\nL2 > breaker 02\nL3 > breaker 03\n"
LARGEST = 64 << 20
BLOCK = LARGEST // 16_384


def call(method, path, body=None, token=STATION, refused_with=None, headers={}):
    headers = headers | {"authorization": f"Bearer {token}"}
    if isinstance(body, dict):
        body, headers["content-type"] = json.dumps(body), "application/json"
    connection = http.client.HTTPConnection("127.0.0.1", PORT, timeout=300)
    began = time.monotonic()
    connection.request(method, path, body, headers)
    reply = connection.getresponse()
    content = reply.read()
    connection.close()
    print(f"{time.monotonic() - began:6.2f} s  {method} {path}")
    as_expected = reply.status == refused_with if refused_with else reply.status < 300
    assert as_expected, (reply.status, content)
    return json.loads(content) if "json" in reply.getheader("content-type", "") else content


def declare(name, file, described=None, block_size=BLOCK, related=(), refused_with=None):
    described = described or file
    blocks = (described[at : at + block_size] for at in range(0, len(described), block_size))
    packed = b"".join(zlib.crc32(b).to_bytes(4, "big") + hashlib.sha256(b).digest()[:8] for b in blocks)
    return call("POST", "/revisions", {
        "name": name,
        "length": len(file),
        "sha256": hashlib.sha256(file).hexdigest(),
        "block_size": block_size,
        "blocks": base64.b64encode(packed).decode(),
        "related": related,
    }, refused_with=refused_with)


def upload(revision, offset, content):
    return call("PUT", f"/revisions/{revision['id']}/bytes/{offset}", content)


def pack_of(file, ranges):
    return b"".join(struct.pack(">II", at, length) + file[at : at + length] for at, length in ranges)


def send_pack(revision, body, **options):
    return call("PUT", f"/revisions/{revision['id']}/pack", body, **options)


def put_until_link_drops(path, body, sent, headers={}):
    headers = headers | {"host": "localhost", "authorization": f"Bearer {STATION}", "content-length": len(body)}
    head = f"PUT {path} HTTP/1.1\r\n" + "".join(f"{name}: {value}\r\n" for name, value in headers.items())
    with socket.create_connection(("127.0.0.1", PORT), timeout=300) as link:
        link.sendall(head.encode() + b"\r\n" + body[:sent])
        link.shutdown(socket.SHUT_WR)
        link.recv(1)  # The server answers or hangs up once it has saved what came.


def check_download(revision, file):
    assert call("GET", f"/revisions/{revision['id']}/content", token=HEADQUARTERS) == file


def check_unhealthy():
    time.sleep(1)
    for _ in range(20):  # Each is a new connection, which any core may get.
        call("GET", "/healthz", refused_with=503)
