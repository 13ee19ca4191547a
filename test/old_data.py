#!/usr/bin/env python3
"""Opens what the last build without advances saved. That's one final season of 100 kg, in which
Ann has collected her 33 kg, Bo hasn't collected his 67, and Chitra has none."""
import tarfile
from pathlib import Path

from built_server import as_admin

with tarfile.open(Path(__file__).parent / "data" / "before_advances.tar.gz") as saved:
    saved.extractall("data")

with as_admin() as admin:
    [season] = admin.call("seasons/list")
    assert season["is_final"] and season["details"]["advance_rate"] == 0, season
    rows = admin.call("rice/sheet", season_id=season["id"])["rows"]
    found = [(it["kg"], it["advanced_kg"], it["balance_kg"], "collected_on" in it) for it in rows]
    assert found == [(33, 0, 33, True), (67, 0, 67, False), (0, 0, 0, False)], found

    admin.call("rice/mark_collected", season_id=season["id"], seen=rows[1])
    assert admin.call("record/page")["lines"][0]["what"] == "Handed 67 kg to Bo (roll no. 2)"
