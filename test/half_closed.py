#!/usr/bin/env python3
# Closes just the sending side of a connection, which a client in a scene can't do.
import socket

from rig import ADDRESS, run


def reply_to(sent):
    with socket.create_connection(ADDRESS, timeout=60) as link, link.makefile("rb") as replies:
        link.sendall(sent)
        link.shutdown(socket.SHUT_WR)
        return replies.read()


def a_last_command_is_answered_only_if_it_has_a_newline():
    assert reply_to(b"traces") == b""
    assert reply_to(b"traces\n") == b"datagrams dropped: malformed 0, no room 0\nok\n"


run(a_last_command_is_answered_only_if_it_has_a_newline)
