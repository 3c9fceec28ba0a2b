#!/usr/bin/env python3
"""Runs the largest spreadsheets through the built server, and compares it with the plain model."""
from harness.changes import Desk
from harness.comparisons import check_download, check_queue, check_review
from harness.server import Server


def play_large_sheet(folder, row_bytes):
    """Translates all of a product in one file, and then kills and restarts the server."""
    server = Server(folder)
    with server.running():
        desk = Desk(server, 10_003, 500, languages=1, translations=0, spread=1, length=100)
        desk.translate_by_sheet(lambda original: original + "é" * ((row_bytes - 210) // 2))
    with server.running():
        check_queue(server, desk.model, "qaa")
        rows = check_download(server, desk.model, "qaa", "everything")

        # Each translation is now in the file twice, so the largest has to go back in parts.
        part = 9_000_000 // row_bytes
        for start in range(0, len(rows), part):
            assert check_review(server, desk.model, "qaa", rows[start:start + part]) == ([], [])
    server.print_slowest("sheet_downloads/get", "sheet_uploads/review", "sheet_uploads/save")


# The file that has to work is 5 MB, and the largest is 20.
play_large_sheet("sheet", row_bytes=530)
play_large_sheet("largest-sheet", row_bytes=1996)
