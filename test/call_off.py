#!/usr/bin/env python3
"""Stops the built program's search while it's running, which takes no time in a simulation."""
import signal
import time

from driver import CTRL_C, DOWN, ESC, LEFT, REDRAW, Board


def move_police_files_earlier(board):
    board.press("", "Total 5,109,000")
    board.press(DOWN * 10 + LEFT + REDRAW, "Total 4,624,000")


def start_search(board):
    board.press("f", "Searching")
    time.sleep(0.05)


def wait_for_draft(board):
    deadline = time.monotonic() + board.patience
    while not (board.folder / "draft.json").exists():
        assert time.monotonic() < deadline, "the draft wasn't saved"
        time.sleep(0.05)
    return board.file("draft.json")


for name, stop, code in [
    ("ctrl-c", lambda board: board.press(CTRL_C), 130),
    ("q", lambda board: board.press("q"), 0),
    ("term", lambda board: board.program.terminate(), -signal.SIGTERM),
    ("close", lambda board: board.close_terminal(), -signal.SIGHUP),
]:
    with Board(name, "--sample") as board:
        move_police_files_earlier(board)
        before = wait_for_draft(board)
        start_search(board)
        stop(board)
        assert board.wait_for_exit() == code, name
        assert board.file("draft.json") == before, f"the draft changed after {name}"

with Board("esc", "--sample") as board:
    move_police_files_earlier(board)
    board.press("u" + REDRAW, "Total 5,109,000")
    start_search(board)
    board.press(ESC, "called off")
    board.press(REDRAW, "Total 5,109,000")
    board.press("r" + REDRAW, "Total 4,624,000")

    start_search(board)
    board.press("sSquare\r" + REDRAW, "Square  ", "Total 3,363,000")
    assert '"Square"' in board.file("plans.json")
