#!/usr/bin/env python3
# Runs the built program against real https servers, whose certificates openssl makes.
import os
import ssl
import subprocess

from program import build
from server import good, requests, serve


def certify(name, *options):
    command = ["openssl", "req", "-x509", "-newkey", "ec", "-pkeyopt", "ec_paramgen_curve:P-256"]
    command += ["-nodes", "-subj", f"/CN={name}", "-keyout", f"{name}.key", "-out", f"{name}.pem"]
    subprocess.run([*command, *options], capture_output=True, check=True)


def https_server(name, authority, address):
    signer = ["-CA", f"{authority}.pem", "-CAkey", f"{authority}.key"]
    uses = ["-addext", f"subjectAltName=IP:{address}", "-addext", "basicConstraints=CA:FALSE"]
    certify(name, *signer, *uses)
    tls = ssl.SSLContext(ssl.PROTOCOL_TLS_SERVER)
    tls.load_cert_chain(f"{name}.pem", f"{name}.key")
    return serve(good, tls=tls)


certify("known")
certify("unknown")
os.environ["SSL_CERT_FILE"] = os.path.abspath("known.pem")
trusted = https_server("trusted", "known", "127.0.0.1")

# A trusted server supplies the table.
assert build(trusted).stderr == ""

# One whose certificate has an unknown signer, or is another host's, is passed over for the mirror.
for untrusted in [
    https_server("stranger", "unknown", "127.0.0.1"),
    https_server("impostor", "known", "127.0.0.2"),
]:
    outcome = build(untrusted, trusted)
    [warning] = [line for line in outcome.stderr.splitlines() if line.startswith("idtable: ")]
    assert warning.startswith("idtable: 1.0/index.txt from the source: "), outcome
    assert "certificate" in warning, outcome

    build(untrusted, exit_code=3)
    assert requests == []
