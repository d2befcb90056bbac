#!/usr/bin/env python3
"""Audits the whole fortnight with people on call. Run it from the project's top, after `stet build`."""
import os
import sys
import tempfile

sys.dont_write_bytecode = True
sys.path.insert(0, os.path.abspath("test"))
from twelve_zones import audit, make_scenario, with_marks, with_people_on_call

os.environ.setdefault("PROGRAM", os.path.abspath("tmp/main"))
with tempfile.TemporaryDirectory() as folder:
    os.chdir(folder)
    assert audit(with_people_on_call(make_scenario(days=14, incidents=2000))) > 100
    assert audit(with_marks(with_people_on_call(make_scenario(days=14, incidents=2000)))) > 50
