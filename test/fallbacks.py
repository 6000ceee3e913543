#!/usr/bin/env python3
"""Does as archive.py does, with a policy that has fallbacks, and text that needs them."""
import sys

sys.dont_write_bytecode = True
import archive
from generator import FALLBACKS

archive.main(FALLBACKS, size=1000)
