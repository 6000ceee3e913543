# Shortened for the demo.
20 2022 2610-2612
