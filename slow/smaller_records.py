#!/usr/bin/env python3
"""Runs test/small_records.py at the sizes that take too long for the gate."""
import sys
from pathlib import Path

sys.path.insert(0, str(Path(__file__).parent.parent / "test"))
from small_records import check_withdrawal

check_withdrawal(record_size=32)
check_withdrawal(record_size=24)
