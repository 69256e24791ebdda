"""What the scripts in test/ and slow/ share. Importing any of it makes demo/switches.py importable."""
import pathlib
import sys

DEMO = pathlib.Path(__file__).resolve().parents[2] / "demo"
sys.path.insert(0, str(DEMO))
