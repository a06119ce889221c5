"""Checks that an invitation with no known sender works until any curator is removed.

The last release without senders saved before_senders.tar.gz, with links that last a century so that
this test doesn't expire. It has the test's curator, Ann, who's a curator, and Gita, who's a guide.
Bo is invited as a guide, and Cy as a curator.
"""
import pathlib
import sys
import tarfile
import tempfile
import urllib.error

from server import call, signed_in

BO_LINK = "2ae97b10d1d33cb1c0fb8e5fe3af2ebn"


def people():
    return {it["name"]: it for it in call("people/list")}


def disable(name):
    call("people/set_disabled", id=people()[name]["id"], is_disabled=True)


def give_role(name, role):
    call("people/set_role", id=people()[name]["id"], role=role)


def accept(code):
    try:
        call("reset/set_password", code=code, password="another-long-password")
    except urllib.error.HTTPError as refusal:
        assert b"bad-link" in refusal.read()
        return False
    return True


def check(change, keeps_invitations):
    with tempfile.TemporaryDirectory() as folder:
        with tarfile.open(pathlib.Path(__file__).with_name("before_senders.tar.gz")) as saved:
            saved.extractall(folder)
        with signed_in(sys.argv[1], f"{folder}/data"):
            assert people()["Bo"]["is_invited"] and people()["Bo"].get("invited_by") is None
            change()
            invited = ["Bo", "Cy"] if keeps_invitations else []
            assert list(people()) == ["Curator", "Ann", "Gita", *invited]
            assert accept(BO_LINK) == keeps_invitations


check(lambda: None, keeps_invitations=True)
check(lambda: disable("Gita"), keeps_invitations=True)
check(lambda: give_role("Gita", "guide"), keeps_invitations=True)
check(lambda: give_role("Ann", "curator"), keeps_invitations=True)
check(lambda: give_role("Cy", "guide"), keeps_invitations=True)
check(lambda: disable("Ann"), keeps_invitations=False)
check(lambda: give_role("Ann", "guide"), keeps_invitations=False)
