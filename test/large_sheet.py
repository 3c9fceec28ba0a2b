#!/usr/bin/env python3
"""Runs the largest spreadsheets through the built server, and compares it with the plain model."""
from large_product import Desk, check_download, check_queue, check_review, serving, slowest


def play_large_sheet(folder, row_bytes):
    """Translates all of a product in one file, and then kills and restarts the server."""
    with serving(folder):
        desk = Desk(10_003, 500, languages=1, translations=0, spread=1, length=100)
        desk.translate_by_sheet(lambda original: original + "é" * ((row_bytes - 210) // 2))
    with serving(folder):
        check_queue(desk.model, "qaa")
        rows = check_download(desk.model, "qaa", "everything")

        # Each translation is now in the file twice, so the largest has to go back in parts.
        part = 9_000_000 // row_bytes
        for start in range(0, len(rows), part):
            assert check_review(desk.model, "qaa", rows[start:start + part]) == []


# The file that has to work is 5 MB, and the largest is 20.
play_large_sheet("sheet", row_bytes=530)
play_large_sheet("largest-sheet", row_bytes=1996)

for export in ["sheet_downloads/get", "sheet_uploads/review", "sheet_uploads/save"]:
    print(f"{export} took up to {slowest[export]:.2f} s")
