"""What the slow scripts share. Import this before `campus`, which it puts on the path."""
import os
import sys
import tempfile
from pathlib import Path

PROJECT = Path(__file__).resolve().parent.parent
sys.path.append(str(PROJECT / "test"))
from campus import serve


def serve_on_one_core(scene):
    """Plays a scene on what `stet build` made, where slow work could keep other calls waiting."""
    port = os.environ.setdefault("PORT", "8090")
    os.environ |= {"PROGRAM": str(PROJECT / "tmp/main"), "URL": f"http://127.0.0.1:{port}"}
    with tempfile.TemporaryDirectory() as folder:
        os.chdir(folder)
        serve(scene, DATA="data", STET_CORES="1")
